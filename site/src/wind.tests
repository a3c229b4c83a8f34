import random
import shading { direction }
import ./extents { sky_reach }
import ./flock { moments_per_second }
import ./sky { Sky }
import ./staging { cover_with_gales, run_for, sky_of }

// center_of and locate only agree if the margin is a whole number of cells.
test "each cell's center is located in that cell, from one corner of the grid to the other" {
  expect center_of(0, 0) == vec2(-418, -318) and center_of(columns - 1, rows - 1) == vec2(418, 318)
  for row in 0..rows {
    for column in 0..columns {
      expect locate(center_of(column, row)) == (vec2(F32(column), F32(row)), Vec2.zero())
    }
  }
}

test "a stroke raises a wind along itself, and nowhere else" {
  var wind = Wind()
  wind.blow(vec2(40, -30), vec2(40, 10), 12)
  expect wind.strength_at(vec2(40, -30)) > 0.95 and wind.strength_at(vec2(40, 0)) > 0.95
  expect wind.strength_at(vec2(58, 0)) == 0 and wind.strength_at(vec2(40, 28)) == 0
}

test "a wind drifts backward, and dies away" {
  var wind = Wind()
  wind.blow(vec2(0, 0), vec2(0, 0), 14)
  for _ in 0..10 * moments_per_second { wind.step() }
  expect wind.strength_at(vec2(-18, 0)) > 0.3 and wind.strength_at(vec2(8, 0)) == 0
  for _ in 0..20 * moments_per_second { wind.step() }
  expect wind.cells.all(cell => cell == 0)
}

test "a stroke anywhere, even off the grid, keeps the wind within a gale" (
  from: (i16, i16),
  to: (i16, i16),
) {
  var wind = Wind()
  (start, end) = (vec2(F32(from.0), F32(from.1)), vec2(F32(to.0), F32(to.1)))
  wind.blow(start, end, 20)
  expect 0 <= wind.strength_at(start) <= 1 and 0 <= wind.strength_at(start.mix(end, 0.5)) <= 1
}

test "the weather raises a wind of its own, but not at once" {
  var sky = sky_of([1])
  run_for(edit sky, 19)
  expect sky.wind.cells.all(cell => cell == 0)
  run_for(edit sky, 5)
  expect sky.wind.cells.any(cell => cell > 0.6)
}

fn mean_strength(sky: Sky) -> Int { sky.flock.strengths.sum() / sky.birds.size }

test "a gale tires a chevron and tears it, and in still air it comes together again" {
  var calm = sky_of([15]), blown = sky_of([15])
  blown.wind.blow(vec2(-20, 0), vec2(30, 0), 60)
  run_for(edit calm, 9)
  run_for(edit blown, 9)
  expect mean_strength(blown) < mean_strength(calm) - 20_000
  expect calm.skeins.size == 1 and blown.skeins.size > 1

  run_for(edit blown, 80)
  expect blown.skeins.any(skein => skein.line.size() >= 13)
  expect mean_strength(blown) > 60_000
}

// The wind that a dab of the widest brush leaves after a moment, from its middle out to each side.
fn dab_at(at: Vec2) -> List<F32> {
  var wind = Wind()
  wind.blow(at, at, 36)
  wind.step()
  List.filled_by(40, k => wind.strength_at(at + direction(F32(k) * 1.5708) * F32(k)))
}

fn expect_wind_as_in_middle(at: Vec2) {
  (there, in_middle) = (dab_at(at), dab_at(at.map(meters => meters % cell_meters)))
  expect there[0] > 0.99
  for k, strength in there { expect (strength - in_middle[k]).abs() < 0.001 }
}

test "a drag at any corner of the birds' bounds raises the wind that it would in the middle" {
  expect_wind_as_in_middle(bounds * vec2(F32(each(-1, 1)), F32(each(-1, 1))))
}

// Lines at the edge of the migration fly one way for a minute, as fast as any bird ever chases.
fn stampede(seed: u16, look: fn(Sky)) {
  var chance = random.new(seed)
  way = direction(F32(chance.below(16)) * 0.3927)
  chevrons = List.filled_by(
    chance.between(1, 3),
    k => (Size(chance.between(1, 40)), way * sky_reach * (1.2 - F32(k) * 0.2)),
  )

  var sky = Sky.of(seed, chevrons)
  is_windy = chance.below(2) == 0
  for moment in 0..60 * moments_per_second {
    for edit skein in sky.skeins { skein.course = way * 4.5 }
    if is_windy and moment % 100 == 0 { cover_with_gales(edit sky) }
    sky.step()
    if moment % 200 == 199 { look(sky) }
  }
}

test "wherever a bird flies or is blown, a drag gives it the wind that it would in the middle" (
  seed: u16,
) {
  set_time_limit(2m)
  stampede(seed, sky => {
    for way in [vec2(-1, 0), vec2(1, 0), vec2(0, -1), vec2(0, 1)] {
      expect_wind_as_in_middle(
        (sky.birds.max_by(bird => bird.at.dot(way)) else panic("no birds")).at
      )
    }
  })
}
