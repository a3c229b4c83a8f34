import random
import ./partings
import ./portrait { Portrait }
import ./shirkers
import ./staging {
  ahead, all_alike, behind, hanging_back_debt, make_debt, make_grudge, pair, run_for, sizes_in,
  sky_of, step_until,
}

// The pair flies on, with no swap, until the bird ahead has given this many moments.
fn ride_until(edit sky: Sky, given: Int) {
  step_until(
    edit sky,
    20,
    now => now.flock.ledger.tally(ahead, behind).given >= given,
    check: now => { expect now.flock.helpers[behind] == ahead },
  )
}

fn expect_swap(edit sky: Sky) {
  sky.step()
  expect sky.birds[ahead].leader == behind and sky.birds[behind].act == :moving_up
}

test "left to themselves, the pair swap at 12.85 s" {
  var sky = pair()
  ride_until(edit sky, 257)
  expect_swap(edit sky)
}

test "a resting bird rides the wake for 200 moments, and swaps in the next" {
  var sky = pair()
  ride_until(edit sky, 100)
  give(edit sky, behind)
  expect sky.birds[behind].rest_left == 200 and sky.flock.strengths[behind] / 1000 == 81
  ride_until(edit sky, 150)
  expect sky.birds[behind].rest_left == 150
  ride_until(edit sky, 300)
  expect not sky.birds[behind].is_resting()
    and sky.flock.ledger.tally(behind, ahead).received == 300
  expect sky.flock.strengths.map(strength => strength / 1000) == [83, 50]
  expect_swap(edit sky)
}

test "a second press starts the 10 s afresh" {
  var sky = pair()
  ride_until(edit sky, 40)
  give(edit sky, behind)
  ride_until(edit sky, 120)
  expect sky.birds[behind].rest_left == 120
  give(edit sky, behind)
  expect sky.birds[behind].rest_left == 200
  ride_until(edit sky, 320)
  expect_swap(edit sky)
}

test "shirking ends a rest at once, and playing fair doesn't bring it back" {
  var sky = pair()
  ride_until(edit sky, 100)
  give(edit sky, behind)
  ride_until(edit sky, 140)
  shirkers.change_ways(edit sky, behind)
  expect not sky.birds[behind].is_resting() and not can_rest(sky, behind)
  ride_until(edit sky, each(140, 160))
  shirkers.change_ways(edit sky, behind)
  expect not sky.birds[behind].is_resting() and can_rest(sky, behind)
  ride_until(edit sky, 257)
  expect_swap(edit sky)
}

test "a rest ends in the moment that its bird is left alone, or in front" {
  size: Size = each(2, 3)
  var sky = sky_of([size])
  rester: BirdId = if size == 2 { 0 } else { 2 }
  run_for(edit sky, 5)
  give(edit sky, rester)
  run_for(edit sky, 2)
  shirkers.change_ways(edit sky, ahead)
  sky.step()
  expect sky.skeins[0].line.front_bird() == rester and sizes_in(sky) == [size - 1, 1]
  expect not sky.birds[rester].is_resting() and not can_rest(sky, rester)
}

test "a bird that's rested every 5 s isn't worn out, and earns no grudge or bad name" {
  var sky = pair()
  for _ in 0..12 {
    give(edit sky, behind)
    run_for(edit sky, 5)
    expect sky.flock.ledger.owed(ahead, behind) <= hanging_back_debt
  }

  // It has taken turns in front, which are all that has tired it.
  expect sky.flock.ledger.tally(behind, ahead).given > hanging_back_debt
    and sky.flock.strengths[behind] > 50_000
  expect sky.refusals == 0 and not sky.reputations.has_bad_name(behind)
}

test "a rest is over in the moment that its bird hangs back, and it swaps in the next" {
  var sky = pair()
  ride_until(edit sky, 240)
  give(edit sky, behind)
  ride_until(edit sky, hanging_back_debt)
  expect Portrait.of(sky, behind).rest_left == 3.85

  sky.step()
  give(edit sky, behind)
  card = Portrait.of(sky, behind)
  expect card.doing.starts_with("Hanging back") and card.rest_left is none and not card.can_rest
  expect_swap(edit sky)
  expect Portrait.of(sky, ahead).companions[0].given == 18.15 and not sky.birds[behind].is_resting()
}

test "a bird that's rested in every moment still swaps at 18.15 s, and can rest once it's back" {
  var sky = pair(), swaps = List<Int>(), rests_again = false
  ride_until(edit sky, 100)
  for _ in 0..1200 {
    give(edit sky, behind)
    was_behind = sky.birds[behind].leader == ahead
    sky.step()
    if was_behind and sky.birds[ahead].leader == behind {
      swaps.push(sky.flock.ledger.tally(ahead, behind).given)
    }

    card = Portrait.of(sky, behind)
    expect card.rest_left is none or not card.doing.starts_with("Hanging back")
    expect sky.flock.ledger.owed(ahead, behind) <= hanging_back_debt
    rests_again = rests_again or (not swaps.is_empty() and card.rest_left is not none)
  }

  expect swaps.first() == hanging_back_debt and rests_again
}

test "a resting bird offers no swap to the bird behind it, whether that's fair or shirks" {
  var sky = sky_of([5])
  make_debt(edit sky, 1, 0, sky.flock.ledger.limit(1) - 100)
  is_shirker = each(false, true)
  sky.birds[0].is_shirker = is_shirker
  var unrested = copy sky
  unrested.step()
  expect unrested.birds[1].act == if is_shirker { :asking } else { :dropping_back }

  give(edit sky, 1)
  for _ in 0..200 {
    sky.step()
    expect sky.birds[1].leader is not none and sky.birds[1].leader != 0
    expect sky.birds[1].act is :cruising | :refusing
  }

  expect sky.refusals == Int(is_shirker)
}

test "the bird ahead of a resting one still swaps with its other follower" {
  var sky = sky_of([3])
  make_debt(edit sky, 1, 2, sky.flock.ledger.limit(1) - 100)
  give(edit sky, 0)
  run_for(edit sky, 3)
  expect sky.skeins[0].line.birds == [0, 2, 1]
  expect sky.flock.helpers[0] == 2 and sky.birds[0].rest_left == 140
}

test "a resting bird doesn't move up to even the arms until its rest is over" {
  var sky = all_alike(sky_of([9]), limit: 480)
  sky.skeins[0].line.move_front_to(0)
  give(edit sky, 1)
  run_for(edit sky, 10)
  expect sky.skeins[0].line.front == 0
  run_for(edit sky, 1)
  expect sky.skeins[0].line.front == 1 and sky.skeins[0].line.front_bird() == 1
}

test "a resting bird doesn't leave over what it's owed until its rest is over" {
  var sky = sky_of([5])
  for debtor in [3, 4] { make_debt(edit sky, 0, debtor, 290) }
  give(edit sky, 0)
  for _ in 0..200 {
    partings.consider_leaving(edit sky, 0)
    count_down(edit sky)
  }

  expect sizes_in(sky) == [5]
  for _ in 0..50 { partings.consider_leaving(edit sky, 0) }
  expect sky.skeins[0].line.birds == [1, 2, 3, 4]
}

test "a bird that owes amends flies past resting ones, which stay behind the same birds" {
  var sky = sky_of([9, 1], apart: 900)
  make_grudge(edit sky, 9, 0)
  shirkers.change_ways(edit sky, 0)
  for bird in [2, 3] { give(edit sky, bird) }
  run_for(edit sky, 5)
  expect sky.skeins[0].line.front_bird() == 0
  for bird in [2, 3] {
    expect sky.birds[bird].leader == bird + 1 and sky.birds[bird].rest_left == 100
  }
}

// A resting bird starts nothing but a refusal, and never changes places with the one that it
// followed.
fn step_sparing_rests(edit sky: Sky) {
  before = copy sky.birds
  sky.step()
  for id, was in before {
    if not was.is_resting() { continue }
    bird = sky.birds[id]
    expect bird.act is :cruising | :refusing | :shunned
      or (bird.act == was.act and bird.act_left < was.act_left)
    if was.leader is some(leader) { expect sky.birds[leader].leader != id }
  }
}

test "resting birds are spared in a crowded sky of gales, shirkers and amends" (seed: u16) {
  var viewer = random.new(seed), sky = sky_of([9, 2, 7, 1, 5, 3], apart: 6)
  for debtor in [0, 12, 20] {
    make_grudge(edit sky, 18, debtor)
    shirkers.change_ways(edit sky, debtor)
  }

  for _ in 0..800 {
    bird: BirdId = viewer.below(sky.birds.size)
    match viewer.below(200) {
      0..=19 => give(edit sky, bird)
      20..=22 => shirkers.change_ways(edit sky, bird)
      23 => sky.wind.blow(sky.birds[bird].at, sky.birds[bird].at, 9)
      else => {}
    }

    step_sparing_rests(edit sky)
  }
}

test "all of the migration can be rested for a minute, and nobody is refused" {
  set_time_limit(2m)
  var sky = Sky(1)
  for _ in 0..12 {
    for bird in sky.ids() { give(edit sky, bird) }
    var hung_back = Set<BirdId>()
    for _ in 0..100 {
      step_sparing_rests(edit sky)
      for id, bird in sky.birds {
        if bird.hangs_back { hung_back.add(id) }
      }
    }

    expect sky.ids().count(id => sky.birds[id].is_resting() or hung_back.has(id)) > 2000
    expect not sky.ids().any(id => sky.birds[id].is_resting() and hung_back.has(id))
  }

  expect sky.refusals == 0
}

test "a line joins another in a way that keeps a resting bird behind the bird ahead" {
  var sky = sky_of([9, 2], apart: 12)
  while sky.skeins.size == 2 {
    give(edit sky, 9)
    sky.step()
    expect sky.birds[9].leader == 10 and sky.time() < 15
  }
}

test "a short line with a resting bird in each arm joins another only afterward" {
  var sky = sky_of([9, 3], apart: 12)
  for bird in [9, 11] { give(edit sky, bird) }
  run_for(edit sky, 10)
  expect sizes_in(sky) == [9, 3]
  step_until(edit sky, 20, now => now.skeins.size != 2)
  expect sizes_in(sky) == [12]
}

test "a line of six with a resting bird at each tip joins another, and both rest on as they were" {
  var sky = sky_of([15, 6], apart: 15)
  for tip in [15, 20] { give(edit sky, tip) }
  step_until(edit sky, 10, now => now.skeins.size != 2)
  expect sizes_in(sky) == [21]
  for (tip, leader) in [(15, 16), (20, 19)] {
    expect sky.birds[tip].is_resting() and sky.birds[tip].leader == leader
  }
}
