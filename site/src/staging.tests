// Small skies for tests.
import shading { vec2 }
import ./flock { moments_per_second }
import ./sky { Sky }

// One chevron of each size, side by side. Birds are numbered from the first one's left tip.
pub fn sky_of(sizes: [Size]) -> Sky {
  Sky.of(1, List.filled_by(sizes.size, k => (sizes[k], vec2(0, F32(k) * 25))))
}

pub fn run_for(edit sky: Sky, seconds: Int) {
  for _ in 0..seconds * moments_per_second { sky.step() }
}
