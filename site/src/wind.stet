// Headwinds, which drift back through the migration and slowly die away.
import shading { Vec2, direction, floor, fract, mix, random, saturate, sin, smoothstep, vec2 }
import ./extents { bounds, free_range, widest_brush }
import ./ibis { moment_seconds }

const cell_meters: F32 = 4

// The grid takes in the widest stroke across a bird at its bounds, and one more cell to blend with.
const grid_reach: Vec2 = bounds + widest_brush + cell_meters
const columns = (2 * grid_reach.x / cell_meters).to_int_clamped()
const rows = (2 * grid_reach.y / cell_meters).to_int_clamped()

// This many whole cells lie between the grid's corner and the free range's.
const margin: Vec2 = (grid_reach - free_range) / cell_meters

const drift_speed: F32 = 1.8
const lifetime_seconds: F32 = 36
const squall_period: F32 = 55

// Each cell runs from 0 for still air to 1 for a gale. They come in rows from the top.
pub type Wind { pub readonly cells: List<F32> } where cells.size == columns * rows

pub fn Wind.new() -> Wind { Wind { cells: List.filled(columns * rows, 0) } }

// A cell holds the wind at its center.
fn center_of(column: Int, row: Int) -> Vec2 {
  (vec2(F32(column), F32(row)) + 0.5) * cell_meters - grid_reach
}

// The reverse of `center_of`: the column and row of the last center that isn't past this place, and
// how far the place is toward the next, from 0 to 1. Measuring from the grid's own corner would
// round that share differently, and so change every flight that meets a wind.
fn locate(at: Vec2) -> (Vec2, Vec2) {
  spot = (at + free_range) / cell_meters - 0.5
  (spot.map(floor) + margin, spot.map(fract))
}

pub fn Wind.strength_at(self, at: Vec2) -> F32 { strength_in(@cells, at) }

// Blends the four nearest cells. The shaders call this too, so the wind is drawn where it's felt.
pub fn strength_in(cells: [F32], at: Vec2) -> F32 {
  (cell, share) = locate(at)
  if not (0 <= cell.x < F32(columns - 1) and 0 <= cell.y < F32(rows - 1)) { return 0 }
  first = cell.y.to_int_clamped(0, rows - 2) * columns + cell.x.to_int_clamped(0, columns - 2)
  above = mix(cells[first], cells[first + 1], share.x)
  below = mix(cells[first + columns], cells[first + columns + 1], share.x)
  mix(above, below, share.y)
}

// Raises a wind along a stroke.
pub fn Wind.blow(edit self, from: Vec2, to: Vec2, radius: F32, strength: F32 = 1) {
  low = locate(from.min(to) - radius).0
  high = locate(from.max(to) + radius).0 + 1
  for row in low.y.to_int_clamped(0, rows)..high.y.to_int_clamped(0, rows) {
    for column in low.x.to_int_clamped(0, columns)..high.x.to_int_clamped(0, columns) {
      distance = distance_to_stroke(center_of(column, row), from, to)
      edit cell = @cells[row * columns + column]
      cell = max(cell, strength * smoothstep(radius, radius * 0.35, distance))
    }
  }
}

fn distance_to_stroke(at: Vec2, from: Vec2, to: Vec2) -> F32 {
  along = saturate((at - from).dot(to - from) / max((to - from).length_squared(), 1e-6))
  (at - from.mix(to, along)).length()
}

pub fn Wind.step(edit self) {
  (carried, loss) = (drift_speed * moment_seconds / cell_meters, moment_seconds / lifetime_seconds)
  for row in 0..rows {
    for column in 0..columns {
      cell = row * columns + column
      upwind: F32 = if column + 1 < columns { @cells[cell + 1] } else { 0 }
      @cells[cell] = max(mix(@cells[cell], upwind, carried) - loss, 0)
    }
  }
}

// About once a minute, the weather spends four seconds drawing a mild headwind of its own.
pub fn Wind.make_weather(edit self, time: F32) {
  squall = (time / squall_period).to_int_clamped(0, 1_000_000)
  progress = (time - F32(squall) * squall_period - 20) / 2 - 1
  if progress.abs() > 1 { return }
  middle = vec2(random(squall * 3) * 130 - 40, random(squall * 3 + 1) * 80 - 40)
  along = direction(1 + random(squall * 3 + 2) * 1.1)
  at = middle + along * (progress * 45) + vec2(sin(progress * 3) * 7, 0)
  @blow(at, at, 17, strength: 0.7)
}
