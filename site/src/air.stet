// How moving air is drawn: the headwinds, and the wakes that birds are riding.
import graphics { Fragment }
import shading {
  Quad, Rgba, Vec2, abs, exp, floor, fract, noise, rgb, sin, smoothstep, transparent, vec2,
}
import ./plumage { Figure }
import ./sky { Sky }
import ./terrain { cell_random }

// A blue shadow, with pale streaks that race through it against the birds. It's premultiplied.
pub fn headwind(at: Vec2, strength: F32, time: F32, pixel_size: F32) -> Rgba {
  if strength <= 0.01 { return transparent }
  curl = noise(at * 0.045 + vec2(time * 0.3, 0)) * 5 + noise(at * 0.13 + vec2(time * 0.9, 7)) * 1.2
  flow = vec2(at.x, at.y + curl)
  streaks = streak(flow, 0.9, strength, time, pixel_size)
    + streak(flow, 0.57, strength, time, pixel_size) * 0.5
  haze = smoothstep(0, 0.8, strength) * 0.6
  (rgb(0.02, 0.075, 0.2) * haze + rgb(0.3, 0.62, 0.95) * streaks).with_alpha(haze)
}

// The air is cut into lanes of this width, and dashes run along each at a speed of its own.
fn streak(at: Vec2, lane_width: F32, strength: F32, time: F32, pixel_size: F32) -> F32 {
  lane = floor(at.y / lane_width)
  pace = cell_random(vec2(lane, 3))
  along = (at.x + time * (13 + pace * 12)) / (12 + pace * 9) + pace * 40
  dash = cell_random(vec2(lane, floor(along)))
  comet = smoothstep(0, 0.06, fract(along)) * smoothstep(0.8, 0.06, fract(along)).powi(2)
  off_center = abs(fract(at.y / lane_width) - 0.5) * lane_width
  thread = smoothstep(0.03 + pixel_size, 0, off_center) * min(0.16 / pixel_size, 1)
  thread * comet * smoothstep(dash, dash + 0.35, strength) * 0.75
}

const wake_length: F32 = 2.3
const wake_radius: F32 = 0.3

// The vortex that trails from one wingtip, which is only drawn while a bird is riding it.
pub data Vortex { tip: Vec2, heading: Vec2 }

pub fn vortices(sky: Sky, figures: [Figure]) -> List<Vortex> {
  var vortices = List<Vortex>()
  for id, helper in sky.flock.helpers {
    giver = figures[helper else continue]
    outward = giver.heading.perpendicular()
    side = outward.dot(figures[id].at - giver.at).sign()
    vortices.push(Vortex { tip: giver.at + outward * (side * 0.78), heading: giver.heading })
  }

  vortices
}

pub fn Vortex.quad(self) -> Quad {
  across = @heading * (wake_length / -2)
  Quad { center: @tip + across, across, down: @heading.perpendicular() * wake_radius }
}

// Two threads wind round each other inside a glow. From far off, only the glow shows.
pub fn Vortex.color_at(self, pixel: Fragment, time: F32, pixel_size: F32) -> Rgba {
  (along, across) = (pixel.uv.x, pixel.uv.y * 2 - 1)
  coil = sin(along * 13 - time * 9) * (0.12 + along * 0.55)
  threads = smoothstep(0.03 + pixel_size / wake_radius, 0, abs(abs(across) - abs(coil)))
    * smoothstep(0.1, 0.03, pixel_size)
  fade = smoothstep(0, 0.15, along) * smoothstep(1, 0.35, along)
  rgb(0.3, 0.75, 0.9).with_alpha((exp(across * across * -4) * 0.13 + threads * 0.3) * fade)
}
