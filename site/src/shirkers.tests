import shading { vec2 }
import ./flock { moments_per_second }
import ./staging {
  all_alike, make_debt, make_grudge, pass_word, refused_debt, run_for, sizes_in, sky_of, step_until,
}

fn is_alone(sky: Sky, bird: BirdId) -> Bool { sky.skeins.any(skein => skein.line.birds == [bird]) }

test "a shirker is asked to swap, ignores it, and is thrown out just past the limit" {
  var sky = sky_of([2]), was_asked = false
  expect corrupt(edit sky, 0)
  step_until(edit sky, 30, now => now.refusals > 0, check: now => {
    expect now.skeins[0].line.front_bird() == 1
    was_asked = was_asked or (now.birds[1].act == :asking and now.birds[0].act == :ignoring)
  })

  expect was_asked and is_alone(sky, 0)
  expect sky.flock.ledger.owed(1, 0) == sky.flock.ledger.limit(1) + 1
}

test "a shirker in front drops out at once" {
  var sky = sky_of([9])
  expect corrupt(edit sky, 4)
  sky.step()
  expect sizes_in(sky) == [8, 1] and is_alone(sky, 4)
}

test "a lone shirker cuts in partway along an arm" {
  var sky = sky_of([17, 1])
  expect corrupt(edit sky, 17)
  step_until(edit sky, 15, now => now.skeins.size == 1)
  line = sky.skeins[0].line
  expect line.birds.find(17) is some(place) and 0 < place < 17 and place != line.front
}

test "a line remembers a shirker and keeps it out, until it's spent and gives in" {
  var sky = sky_of([9, 1])
  expect corrupt(edit sky, 9)
  make_debt(edit sky, 0, 9, 490)
  step_until(edit sky, 125, now => not now.birds[9].is_shirker, check: now => {
    expect is_alone(now, 9)
  })

  expect sky.flock.share_of_strength(9) < 0.22
  run_for(edit sky, 25)
  expect not is_alone(sky, 9)
}

test "a line of strangers keeps a shirker out just if one of them has heard of it" {
  has_heard = each(true, false)
  var sky = Sky.of(1, [(9, vec2(0, 0)), (1, vec2(0, 25)), (1, vec2(0, 2000))])
  make_grudge(edit sky, 10, 9)
  if has_heard { pass_word(edit sky, 10, 0) }
  expect sky.flock.ledger.memories[9].tallies.keys() == [10]
  step_until(edit sky, 125, now => not (now.birds[9].is_shirker and is_alone(now, 9)))
  expect is_alone(sky, 9) == has_heard
  expect (sky.flock.share_of_strength(9) < 0.22) == has_heard
}

test "a bird that hears of the shirker behind it leads it until the debt passes its limit" {
  var sky = all_alike(sky_of([2, 1], apart: 2000))
  make_grudge(edit sky, 2, 0)
  run_for(edit sky, 5)
  expect sky.flock.ledger.owed(1, 0) == 100
  pass_word(edit sky, 2, 1)
  for given in 101..=refused_debt {
    expect sky.reputations.hearers(0) == [1, 2]
    sky.step()
    expect sky.flock.ledger.tally(1, 0).given == given and sky.refusals == 0
  }

  sky.step()
  expect sky.refusals == 1 and is_alone(sky, 0) and sky.flock.ledger.owed(1, 0) == refused_debt
  expect sky.reputations.hearers(0) == [1, 2]
}

test "a shirker that keeps its place in a line doesn't give in" {
  var sky = sky_of([2, 2])
  expect corrupt(edit sky, 0)
  sky.step()
  make_debt(edit sky, 3, 2, 80 * moments_per_second)
  give_in_if_spent(edit sky, 0)
  expect sky.flock.share_of_strength(0) < 0.22 and sky.birds[0].is_shirker
}

test "shirkers are introduced in view, and only a few" {
  var sky = Sky(1)
  view = Camera2d { top_left: vec2(20, -60), size: vec2(100, 80) }
  for _ in 0..most_shirkers { expect introduce(edit sky, view) }
  expect not introduce(edit sky, view) and count(sky) == most_shirkers
  expect sky.birds.all(
    bird => not bird.is_shirker or (20 < bird.at.x < 120 and -60 < bird.at.y < 20)
  )
}
