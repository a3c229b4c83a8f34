// The fields and woods that grow on the land.
import shading {
  Rgb, Vec2, abs, direction, floor, fract, noise, rgb, saturate, sin, smoothstep, vec2,
}
import ./daylight { Daylight }
import ./terrain { Terrain, cell_random }

// Farms keep to the lowlands, and away from the water. Both of these run from 0 to 1.
pub fn farming(terrain: Terrain) -> F32 {
  smoothstep(0.057, 0.06, terrain.height) * smoothstep(0.28, 0.276, terrain.height)
    * smoothstep(2.2, 2.6, terrain.ashore)
}

// Woods grow on rich soil, and along the river, but not on the shore or the tops.
pub fn woodiness(terrain: Terrain) -> F32 {
  smoothstep(0.56, 0.63, terrain.richness + smoothstep(5, 1.5, abs(terrain.from_river - 2)) * 0.13)
    * smoothstep(0.6, 1.8, terrain.ashore) * smoothstep(0.02, 0.04, terrain.height)
    * smoothstep(0.46, 0.4, terrain.height)
}

// Strips of fields with hedges between them. Each strip is cut into lengths of its own.
pub fn fields(at: Vec2, pixel_size: F32) -> Rgb {
  bent = at.rotate(vec2(0.94, -0.34)) + vec2(sin(at.y / 31), sin(at.x / 43)) * 7
  strip = cell_random(vec2(floor(bent.x / 11), 7))
  size = vec2(11, 6 + strip * 12)
  spot = bent / size + vec2(0, strip * 5)
  crop = cell_random(spot.map(floor))
  margins = (vec2(0.5, 0.5) - (spot.map(fract) - 0.5).abs()) * size
  hedge = smoothstep(pixel_size, -pixel_size, min(margins.x, margins.y) - noise(at * 1.1) * 0.42)
  across_furrows = if fract(crop * 9) < 0.5 { bent.x } else { bent.y }
  furrows = sin(across_furrows * 6) * smoothstep(0.5, 0.15, pixel_size) * 0.07
  (crop_color(crop) * (0.88 + fract(crop * 31) * 0.24 + furrows)).mix(
    rgb(0.012, 0.04, 0.03),
    hedge * 0.8,
  )
}

fn crop_color(crop: F32) -> Rgb {
  if crop < 0.3 { return rgb(0.045, 0.105, 0.05) }
  if crop < 0.55 { return rgb(0.032, 0.085, 0.056) }
  if crop < 0.77 { return rgb(0.07, 0.11, 0.048) }
  if crop < 0.92 { return rgb(0.1, 0.112, 0.055) }
  rgb(0.066, 0.07, 0.05)
}

// One tree stands in each cell of a grid, and three grids at odd angles hide each other's rows.
pub fn with_trees(
  under: Rgb,
  at: Vec2,
  woods: F32,
  day: Daylight,
  exposure: F32,
  pixel_size: F32,
) -> Rgb {
  var color = under
  for layer in 0..3 {
    (turn, cell_size) = (direction(F32(layer) * 0.55 + 0.2), 2 + F32(layer) * 0.45)
    spot = at.rotate(turn) / cell_size
    tree = cell_random(spot.map(floor))
    offset = spot.map(fract) - 0.5 - (vec2(fract(tree * 13), fract(tree * 71)) - 0.5) * 0.22

    // The trees thin out toward the edge of a wood.
    radius = smoothstep(tree * 0.8, tree * 0.8 + 0.2, woods) * (0.3 + fract(tree * 29) * 0.11)
    leaves = rgb(0.014, 0.062, 0.044).mix(rgb(0.042, 0.092, 0.034), fract(tree * 5))
    sunward = saturate(0.6 + offset.dot(day.toward_sun.rotate(turn)) * 2.2)
    cover = smoothstep(0, -pixel_size, (offset.length() - radius) * cell_size)
    color = color.mix(leaves * day.light(exposure * sunward * 1.3), cover)
  }

  color
}
