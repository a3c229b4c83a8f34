// Draws all that's below the birds: the land, their shadows on it, and the clouds in between.
import gpu
import graphics { Frame, RenderPass, Texture }
import shading { Camera2d, black, direction, noise, rgb, smoothstep, sqrt, transparent, vec2 }
import ./camera { Camera }
import ./daylight { Daylight }
import ./land
import ./sky { golden_angle }
import ./plumage { Figure }
import ./world { World }

// How fast the land slides by, and how far below the birds it and the clouds seem to be.
const ground_speed: F32 = 4.5
const ground_depth: F32 = 0.5
const cloud_depth: F32 = 0.2

// The land costs the most to draw, and looks well a little soft, so it gets no more than this.
const most_land_pixels: F32 = 1_300_000

const blur_samples = 8

pub fn draw(
  edit frame: Frame,
  world: World,
  day: Daylight,
  figures: gpu.Buffer<Figure>,
) -> Texture {
  scale = min(sqrt(most_land_pixels / F32(frame.width * frame.height)), 1)
  width = (F32(frame.width) * scale).to_int_clamped(1, 8192)
  height = (F32(frame.height) * scale).to_int_clamped(1, 8192)
  view = world.camera.view(ground_depth)
  (pixel_size, traveled) = (view.size.y / F32(height), vec2(day.time * ground_speed, 0))
  frame.render_to_texture(width, height, transparent, (edit pass) => {
    pass.camera = view
    pass.fill(pixel => land.color_at(pixel.position_2d() + traveled, day, pixel_size))
    draw_shadows(edit pass, figures, day, pixel_size)
    draw_clouds(edit pass, world.camera.view(cloud_depth), day)
  })
}

fn draw_shadows(
  edit pass: RenderPass,
  figures: gpu.Buffer<Figure>,
  day: Daylight,
  pixel_size: F32,
) {
  (fall, blur) = (day.toward_sun * (day.shadow_length * -6), pixel_size + 0.12)
  pass.draw_quads(
    figures,
    :alpha,
    figure => Figure { ..figure, at: figure.at + fall }.quad(blur),
    (pixel, figure) => black.with_alpha(figure.coverage(pixel.uv, blur) * day.sun.g * 0.3),
  )
}

fn draw_clouds(edit pass: RenderPass, view: Camera2d, day: Daylight) {
  pass.camera = view
  traveled = vec2(day.time * ground_speed, 0)
  pass.fill_with_alpha(:alpha, pixel => {
    at = pixel.position_2d() + traveled
    wisps =
      noise(at * vec2(0.05, 0.3) + noise(at / 9) * 1.5) * 0.7 + noise(at * vec2(0.2, 1.1)) * 0.3
    cover = smoothstep(0.56, 0.95, land.cloudiness(at, day.time) + (wisps - 0.5) * 0.3)
    (day.light(0.6) * rgb(0.5, 0.6, 0.7)).with_alpha(0.006 + cover * 0.12)
  })
}

// As the viewer closes in on the birds, what's below them dims and goes out of focus.
pub fn show(edit pass: RenderPass, below: Texture, camera: Camera) {
  closeness = smoothstep(1.2, 6, camera.zoom)
  blur = vec2(1, 1) / camera.window * (closeness * 5)
  pass.fill(pixel => {
    var sum = black
    for k in 0..blur_samples {
      offset = direction(F32(k) * golden_angle) * sqrt((F32(k) + 0.5) / F32(blur_samples))
      sum += pixel.sample(below, pixel.uv + offset * blur).rgb()
    }

    vignette = 1.08 - (pixel.uv - 0.5).length_squared() * 0.75
    sum * (vignette * (1 - closeness * 0.25) / F32(blur_samples))
  })
}
