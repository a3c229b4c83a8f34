// The sky and the viewer's place in it.
import ./camera { Camera }
import ./ibis { moment_seconds }
import ./sky { Sky }

// The sky moves in whole moments, so it's kept `lag` seconds ahead of what's drawn.
pub data World { sky: Sky, camera: Camera = Camera {}, lag: F32 = 0 }

pub fn World.new(seed: Int) -> World { World { sky: Sky(seed) } }

// The time of what's drawn, in seconds.
pub fn World.time(self) -> F32 { @sky.time() - @lag }

pub fn World.advance(edit self, seconds: F32) {
  @lag -= seconds
  while @lag < 0 {
    @sky.step()
    @lag += moment_seconds
  }
}
