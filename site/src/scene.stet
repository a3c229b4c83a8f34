// Draws a frame, from the ground up.
import browser
import gpu
import graphics { Frame }
import shading { rgb }
import ./plumage
import ./world { World }

pub fn draw(world: World, canvas: HTMLCanvasElement) {
  frame = Frame.new(canvas)
  view = world.camera.view()
  pixel_size = view.size.y / F32(frame.height)
  figures = gpu.Buffer.of(plumage.figures(world.sky, world.lag))
  frame.render_to_screen(rgb(0.02, 0.06, 0.06), (edit pass) => {
    pass.camera = view
    pass.draw_quads(
      figures,
      :alpha,
      figure => figure.quad(pixel_size),
      (pixel, figure) => figure.color_at(pixel, pixel_size),
    )
  })
}
