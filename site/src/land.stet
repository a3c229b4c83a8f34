// The colors of the country below. They're kept deep and cool, so that the birds stand out.
// Throughout, `pixel_size` is in the same units as `at`, and is how wide an edge's fade should be.
import shading { Rgb, Vec2, abs, black, fract, noise, rgb, saturate, sin, smoothstep, vec2 }
import ./daylight { Daylight }
import ./greenery
import ./terrain { Terrain, turned }

pub fn color_at(at: Vec2, day: Daylight, pixel_size: F32) -> Rgb {
  terrain = Terrain(at)
  sunshine = 1 - smoothstep(0.5, 0.75, cloudiness(at + day.toward_sun * 25, day.time)) * 0.55
  dryness = smoothstep(-pixel_size, pixel_size, terrain.ashore)
  var color = black
  if dryness < 1 {
    color += water(at, terrain.ashore, day, sunshine) * (1 - dryness)
  }

  if dryness > 0 {
    color += ground(at, terrain, day, sunshine, pixel_size) * dryness
  }

  color
}

// From 0 to 1. There's a cloud wherever it's much over a half.
pub fn cloudiness(at: Vec2, time: F32) -> F32 {
  blown = turned(at + vec2(time * 1.2, time * 0.5))
  noise(blown / vec2(80, 50) + 9) * 0.65 + noise(turned(blown) / 21) * 0.35
}

fn water(at: Vec2, ashore: F32, day: Daylight, sunshine: F32) -> Rgb {
  body = rgb(0.035, 0.15, 0.155)
    .mix(rgb(0.012, 0.09, 0.13), smoothstep(0, -7, ashore))
    .mix(rgb(0.005, 0.03, 0.075), smoothstep(-5, -38, ashore))
  ripple = noise(turned(at) * vec2(0.3, 1.3) + vec2(0, day.time * 0.5))
    * noise(at * vec2(0.9, 0.45) - vec2(day.time * 0.35, 0))
  crests = smoothstep(0.7, 1, sin(ashore * 1.9 - day.time * 1.1))
  foam = crests * smoothstep(-7, 0, ashore) * ripple * 0.1 + ripple.powi(6) * 0.06
  (body * (0.92 + ripple * 0.3) + foam) * day.light(sunshine * 0.8)
}

fn ground(at: Vec2, terrain: Terrain, day: Daylight, sunshine: F32, pixel_size: F32) -> Rgb {
  grain = noise(turned(at) * 1.3)
  woods = greenery.woodiness(terrain)
  soil = wilderness(
    terrain.height + (terrain.richness - 0.5) * 0.1 + grain * 0.008,
    terrain.richness,
  )
    .mix(greenery.fields(at, pixel_size), greenery.farming(terrain))
    .mix(rgb(0.15, 0.145, 0.1), smoothstep(0.9, 0.2, terrain.ashore) * 0.8)
    .mix(rgb(0.009, 0.03, 0.026), smoothstep(0.25, 0.7, woods))
  exposure = saturate(0.7 - terrain.slope.dot(day.toward_sun) * day.shadow_length) * sunshine
  color = soil * day.light(exposure) * ((0.92 + grain * 0.16) * terraces(terrain.height))
  if woods <= 0 { return color }
  greenery.with_trees(color, at, woods, day, exposure, pixel_size)
}

// Meadow gives way to bracken, then heather, and then bare rock.
fn wilderness(height: F32, richness: F32) -> Rgb {
  rgb(0.03, 0.08, 0.05)
    .mix(rgb(0.065, 0.1, 0.04), richness)
    .mix(rgb(0.075, 0.08, 0.042), smoothstep(0.345, 0.35, height))
    .mix(rgb(0.062, 0.052, 0.066), smoothstep(0.425, 0.43, height))
    .mix(rgb(0.06, 0.072, 0.095), smoothstep(0.525, 0.53, height))
    .mix(rgb(0.11, 0.135, 0.175), smoothstep(0.635, 0.64, height))
}

// The hills are shaded in steps, like a map's contours, which shows their shape from above.
fn terraces(height: F32) -> F32 {
  step = fract(height * 36)
  1 + smoothstep(0.28, 0.34, height) * (smoothstep(0.32, 0.5, abs(step - 0.5)) * -0.2 + 0.05)
}
