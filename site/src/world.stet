// The sky and the viewer's place in it.
import shading { Vec2, vec2 }
import ./camera { Camera }
import ./ibis { moment_seconds }
import ./shirkers
import ./sky { Sky }

const head_start_seconds: F32 = 12
const shirkers_at_a_time = 3

// The sky moves in whole moments, so it's kept `lag` seconds ahead of what's drawn.
pub data World { sky: Sky, camera: Camera = Camera {}, lag: F32 = 0 }

// What the viewer can do. Points are in CSS pixels, from the window's top left corner.
pub type Request =
  | blow(from: Vec2, to: Vec2)
  | blow_across
  | drag_view(from: Vec2, to: Vec2, scale: F32)
  | zoom_by(F32)
  | add_shirkers

// The viewer arrives a little way into the flight, when the leaders have begun to tire and swap.
pub fn World.new(seed: Int) -> World {
  var world = World { sky: Sky(seed) }
  world.advance(head_start_seconds)
  world
}

// The time of what's drawn, in seconds.
pub fn World.time(self) -> F32 { @sky.time() - @lag }

// The camera still moves while the flight is paused.
pub fn World.advance(edit self, seconds: F32, is_paused: Bool = false) {
  if not is_paused { @lag -= seconds }
  while @lag < 0 {
    @sky.step()
    @lag += moment_seconds
  }

  @camera.glide(seconds)
}

pub fn World.obey(edit self, request: Request) {
  match request {
    :blow(from, to) => @blow(from, to)
    :blow_across => @blow(@camera.window * vec2(0.7, 0.15), @camera.window * vec2(0.62, 0.85))
    :drag_view(from, to, scale) => @camera.drag(from, to, scale)
    :zoom_by(scale) => @camera.zoom_to(@camera.wanted_zoom * scale)
    :add_shirkers => {
      for _ in 0..shirkers_at_a_time { _ = shirkers.introduce(edit @sky, @camera.view()) }
    }
  }
}

// The brush is about the same size on the screen at any zoom.
fn World.blow(edit self, from: Vec2, to: Vec2) {
  radius = (95 / @camera.pixels_per_meter()).clamp(7, 30)
  @sky.wind.blow(@camera.place_under(from), @camera.place_under(to), radius)
}
