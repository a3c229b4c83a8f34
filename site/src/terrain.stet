// The shape of the country that the migration crosses. It has no state, and no end.
import shading { Vec2, abs, exp, mix, noise, random, sin, smoothstep, vec2 }

// Heights run from about -0.4 to 0.8, with the sea below 0. `from_river` is the distance to the
// river's bank, and `ashore` is roughly that to any water's edge. Both are negative in the water.
// The soil's `richness` runs from 0 to 1.
pub data Terrain { height: F32, slope: Vec2, from_river: F32, ashore: F32, richness: F32 }

pub fn Terrain.new(at: Vec2) -> Terrain {
  bent = at + (vec2(noise(turned(at) / 34), noise(turned(at) / 34 + 17)) - 0.5) * 27
  from_channel = abs(bent.y - sin(bent.x / 43) * 17 - sin(bent.x / 150 + 2) * 40)
  continent = 0.2 + sin(at.x / 310 - 0.45) * 0.3 + sin(at.x / 113 - 0.45) * 0.1

  // The river has worn a valley, and it widens toward the sea.
  valley = 1 - exp(from_channel / -22) * 0.85
  hills = bumps(at)
  raw = continent + (hills - 0.5) * 0.75
  height = if raw > 0 { raw * valley } else { raw }
  rise = vec2(bumps(at + vec2(0.5, 0)) - hills, bumps(at + vec2(0, 0.5)) - hills) * 2
  from_river = from_channel - mix(5.5, 1.8, smoothstep(-0.05, 0.3, continent))

  // Low ground is a marsh, full of pools.
  pools = smoothstep(0.07, 0.015, abs(height)) * (noise(turned(at) / vec2(6, 3.2)) - 0.5)
  Terrain {
    height,
    slope: rise * (smoothstep(0, 0.6, height) * 60),
    from_river,
    ashore: min((height - pools * 0.07) * 150, from_river),
    richness: noise(turned(at) / 42 + 50) * 0.7 + noise(at / 9) * 0.3,
  }
}

fn bumps(at: Vec2) -> F32 {
  (once, twice) = (turned(at), turned(turned(at)))
  noise(once / 85) * 0.56
    + noise(twice / 36) * 0.27
    + noise(at / 14) * 0.11
    + noise(once / 5.5) * 0.035
    + noise(twice / 2) * 0.008
}

// Turning each scale of noise differently hides its grid.
pub fn turned(at: Vec2) -> Vec2 { at.rotate(vec2(0.8, 0.6)) }

// A random number from 0 to 1 for a cell of a grid.
pub fn cell_random(cell: Vec2) -> F32 {
  random(cell.x.to_int_clamped(-500_000, 500_000) * 2003 + cell.y.to_int_clamped(-500_000, 500_000))
}

test "the journey crosses both sea and hills within ten minutes" {
  heights = List.filled_by(100, k => Terrain(vec2(F32(k) * 30, 20)).height)
  expect heights.any(height => height < -0.1) and heights.any(height => height > 0.45)
}
