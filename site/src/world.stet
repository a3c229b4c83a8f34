// The sky and the viewer's place in it.
import ./camera { Camera }
import ./ibis { moment_seconds }
import ./sky { Sky }

const head_start_seconds: F32 = 12

// The sky moves in whole moments, so it's kept `lag` seconds ahead of what's drawn.
pub data World { sky: Sky, camera: Camera = Camera {}, lag: F32 = 0 }

// The viewer arrives a little way into the flight, when the leaders have begun to tire and swap.
pub fn World.new(seed: Int) -> World {
  var world = World { sky: Sky(seed) }
  world.advance(head_start_seconds)
  world
}

// The time of what's drawn, in seconds.
pub fn World.time(self) -> F32 { @sky.time() - @lag }

pub fn World.advance(edit self, seconds: F32) {
  @lag -= seconds
  while @lag < 0 {
    @sky.step()
    @lag += moment_seconds
  }
}
