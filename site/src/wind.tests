import ./flock { moments_per_second }
import ./sky { Sky }
import ./staging { run_for, sky_of }

test "a stroke raises a wind along itself, and nowhere else" {
  var wind = Wind()
  wind.blow(vec2(40, -30), vec2(40, 10), 12)
  expect wind.strength_at(vec2(40, -30)) > 0.95 and wind.strength_at(vec2(40, 0)) > 0.95
  expect wind.strength_at(vec2(58, 0)) == 0 and wind.strength_at(vec2(40, 28)) == 0
}

test "a wind drifts backward, and dies away" {
  var wind = Wind()
  wind.blow(vec2(0, 0), vec2(0, 0), 14)
  for _ in 0..10 * moments_per_second { wind.step() }
  expect wind.strength_at(vec2(-18, 0)) > 0.3 and wind.strength_at(vec2(8, 0)) == 0
  for _ in 0..20 * moments_per_second { wind.step() }
  expect wind.cells.all(cell => cell == 0)
}

test "a stroke anywhere, even off the grid, keeps the wind within a gale" (
  from: (i16, i16),
  to: (i16, i16),
) {
  var wind = Wind()
  (start, end) = (vec2(F32(from.0), F32(from.1)), vec2(F32(to.0), F32(to.1)))
  wind.blow(start, end, 20)
  expect 0 <= wind.strength_at(start) <= 1 and 0 <= wind.strength_at(start.mix(end, 0.5)) <= 1
}

test "the weather raises a wind of its own, but not at once" {
  var sky = sky_of([1])
  run_for(edit sky, 19)
  expect sky.wind.cells.all(cell => cell == 0)
  run_for(edit sky, 5)
  expect sky.wind.cells.any(cell => cell > 0.6)
}

fn mean_strength(sky: Sky) -> Int { sky.flock.strengths.sum() / sky.birds.size }

test "a gale tires a chevron and tears it, and in still air it comes together again" {
  var calm = sky_of([15]), blown = sky_of([15])
  blown.wind.blow(vec2(-20, 0), vec2(30, 0), 60)
  run_for(edit calm, 9)
  run_for(edit blown, 9)
  expect mean_strength(blown) < mean_strength(calm) - 20_000
  expect calm.skeins.size == 1 and blown.skeins.size > 1

  run_for(edit blown, 80)
  expect blown.skeins.any(skein => skein.line.size() >= 13)
  expect mean_strength(blown) > 60_000
}
