import random
import ./shirkers
import ./staging { make_debt, run_for, sizes_in, sky_of }

test "a line breaks just behind a bird that's owed more than its limit" {
  var sky = sky_of([9])
  make_debt(edit sky, 5, 6, sky.flock.ledger.limit(5))
  break_refused_lines(edit sky)
  expect sizes_in(sky) == [9]

  make_debt(edit sky, 5, 6, 1)
  break_refused_lines(edit sky)
  expect sky.skeins.map(skein => skein.line.birds) == [[0, 1, 2, 3, 4, 5], [6, 7, 8]]
  expect sky.birds[5].act == :refusing and sky.birds[6].act == :shunned and sky.refusals == 1
}

test "several refusals in one line all take effect at once" {
  var sky = sky_of([9])
  for (leader, follower) in [(3, 2), (1, 0), (4, 5), (7, 8)] {
    make_debt(edit sky, leader, follower, 999)
  }

  break_refused_lines(edit sky)
  expect sizes_in(sky).sorted() == [1, 1, 2, 2, 3]
}

test "a tired bird that its line owes too much leaves for another" {
  var sky = sky_of([5, 30])
  make_debt(edit sky, 2, 1, 290)
  make_debt(edit sky, 2, 3, 290)
  for _ in 0..50 { consider_leaving(edit sky, 0) }
  expect sky.skeins[0].line.birds == [0, 1, 3, 4]

  sky.skeins[0].aloof_until = 9999
  run_for(edit sky, 12)
  expect sky.skeins.any(skein => skein.line.birds.has(2) and skein.line.size() > 20)
}

test "a bird that has left keeps its tallies of its neighbors, and they keep theirs" {
  var sky = sky_of([5])
  make_debt(edit sky, 2, 1, 290)
  make_debt(edit sky, 2, 3, 290)
  while sky.skeins.size == 1 { consider_leaving(edit sky, 0) }
  expect sky.skeins[1].line.birds == [2] and sky.birds[2].act == :leaving
  run_for(edit sky, 10)
  for neighbor in [1, 3] {
    given = sky.flock.ledger.tally(2, neighbor).given
    expect given >= 290 and sky.flock.ledger.tally(neighbor, 2).received == given
  }
}

test "a bird that has left doesn't go back because the line's front bird has gone too" {
  var sky = sky_of([9])
  make_debt(edit sky, 2, 1, 290)
  make_debt(edit sky, 2, 3, 290)
  while sky.skeins.size == 1 { consider_leaving(edit sky, 0) }
  expect shirkers.corrupt(edit sky, 4)
  for _ in 0..10 * moments_per_second {
    sky.step()
    expect sky.skeins.any(skein => skein.line.birds == [2])
  }
}

test "a bird that has left joins none of those that it left, however their line comes apart" (
  seed: u16,
) {
  var chance = random.new(seed)
  size: Size = chance.between(3, 9)
  leaver: BirdId = chance.between(1, size - 2)
  var sky = Sky.of(seed, [(size, vec2(0, 0))])
  make_debt(edit sky, leaver, leaver - 1, 290)
  make_debt(edit sky, leaver, leaver + 1, 290)
  while sky.skeins.size == 1 { consider_leaving(edit sky, 0) }

  for _ in 0..15 * moments_per_second {
    number = chance.below(sky.skeins.size)
    line = sky.skeins[number].line
    place = chance.below(line.size())
    match chance.below(30) {
      0 => shirkers.change_ways(edit sky, line.front_bird())
      1 if place != line.front => break_off(edit sky, number, place)
      else => {}
    }

    sky.step()
    expect sky.skeins.any(skein => skein.line.birds == [leaver])
  }
}

test "a bird that's just as tired, but is owed less, stays" {
  var sky = sky_of([5, 30])
  make_debt(edit sky, 2, 1, 290)
  make_debt(edit sky, 2, 20, 290)
  for _ in 0..50 { consider_leaving(edit sky, 0) }
  expect sizes_in(sky) == [5, 30]
}

test "an overgrown chevron sheds part of an arm" {
  var sky = sky_of([120])
  run_for(edit sky, 6)
  expect sky.skeins.size > 1
}
