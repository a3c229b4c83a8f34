// Draws a frame, from the ground up.
import browser
import gpu
import graphics { Frame, RenderPass }
import shading { black }
import ./air
import ./backdrop
import ./daylight { Daylight }
import ./plumage { Figure }
import ./signals
import ./wind
import ./world { World }

pub fn draw(world: World, canvas: HTMLCanvasElement) {
  var frame = Frame.new(canvas)
  figures = plumage.figures(world.sky, world.lag)
  birds = gpu.Buffer.of(figures)
  below = backdrop.draw(edit frame, world, Daylight(world.time()), birds)
  view = world.camera.view()
  pixel_size = view.size.y / F32(frame.height)
  frame.render_to_screen(black, (edit pass) => {
    pass.camera = view
    backdrop.show(edit pass, below, world.camera)

    draw_air(edit pass, world, figures, pixel_size)
    draw_signals(edit pass, world, figures, pixel_size)
    pass.draw_quads(
      birds,
      :alpha,
      figure => figure.quad(pixel_size),
      (pixel, figure) => figure.color_at(pixel, pixel_size),
    )
  })
}

fn draw_air(edit pass: RenderPass, world: World, figures: [Figure], pixel_size: F32) {
  (cells, time) = (gpu.Buffer.of(world.sky.wind.cells), world.time())
  pass.fill_with_alpha(:premultiplied, pixel => {
    at = pixel.position_2d()
    air.headwind(at, wind.strength_in(cells.items(), at), time, pixel_size)
  })

  pass.draw_quads(
    gpu.Buffer.of(air.vortices(world.sky, figures)),
    :add,
    vortex => vortex.quad(),
    (pixel, vortex) => vortex.color_at(pixel, time, pixel_size),
  )
}

fn draw_signals(edit pass: RenderPass, world: World, figures: [Figure], pixel_size: F32) {
  var rings = signals.rings(world.sky, figures, world.time(), world.lag)
  if world.followed is some(bird) { rings.push(signals.followed_ring(figures[bird])) }
  pass.draw_quads(
    gpu.Buffer.of(rings),
    :alpha,
    ring => ring.quad(pixel_size),
    (pixel, ring) => ring.color_at(pixel, pixel_size),
  )

  subject = world.followed else return
  pass.draw_quads(
    gpu.Buffer.of(signals.marks(world.sky, subject, figures, world.camera.pixels_per_meter())),
    :alpha,
    mark => mark.quad(pixel_size),
    (pixel, mark) => mark.color_at(pixel, pixel_size),
  )
}
