// Amends, from when a bird with a bad name plays fair until that name is cleared.
import random
import shading { vec2 }
import ./flock { moments_per_second }
import ./ibis { Ibis }
import ./shirkers
import ./sky { Sky }
import ./staging {
  all_alike, hanging_back_debt, make_debt, make_grudge, pass_word, refused_debt, run_for, sizes_in,
  step_until,
}
import ./tallies { BirdId }

// This bird is far from all the others.
const lender: BirdId = 0

// Lines that are 25 m apart, whose birds are numbered from 1. The lender holds a grudge against
// each debtor, and they've just turned fair.
fn sky_owing(sizes: [Size], debtors: [BirdId]) -> Sky {
  lines = List.filled_by(sizes.size, k => (sizes[k], vec2(0, F32(k) * 25)))
  var sky = all_alike(Sky.of(1, [(Size(1), vec2(0, 2000))] + lines))
  for debtor in debtors {
    make_grudge(edit sky, lender, debtor)
    shirkers.change_ways(edit sky, debtor)
  }

  sky
}

test "the 200th moment clears a name, with one rider or two, and leaves the tallies alone" {
  (size, riders) = each((2, 1), (3, 2))
  var sky = sky_owing([size], [2])
  pass_word(edit sky, lender, 1)
  for moment in 1..=199 {
    sky.step()
    expect sky.reputations.counted(2) == moment
      and sky.flock.helpers.count(helper => helper == 2) == riders
  }

  expect sky.reputations.hearers(2).size == riders + 1 and sky.reputations.cleared == 0
  sky.step()
  expect not sky.reputations.has_bad_name(2) and sky.reputations.hearers(2).is_empty()
  expect sky.reputations.cleared == 1
  ledger = sky.flock.ledger
  for rider in [1, 3][..riders] {
    expect (ledger.tally(2, rider).given, ledger.tally(rider, 2).received) == (200, 200)
  }

  expect ledger.refuses(lender, 2) and ledger.owed(lender, 2) == refused_debt
}

test "shirking again takes the count back to zero, even between two moments, and the name stays" {
  var sky = sky_owing([9], [5])
  pass_word(edit sky, lender, 1)
  step_until(edit sky, 7, now => now.reputations.counted(5) == 120)
  shirkers.change_ways(edit sky, 5)
  if each(true, false) {
    sky.step()
    expect sky.birds.all(bird => bird.leader != 5)
  }

  shirkers.change_ways(edit sky, 5)
  expect sky.reputations.counted(5) == 0 and sky.reputations.hearers(5).size == 9
}

test "a cleared bird that shirks again has no bad name until a new grudge begins" {
  var sky = sky_owing([9], [5])
  pass_word(edit sky, lender, 1)
  step_until(edit sky, 11, now => now.reputations.cleared == 1)
  shirkers.change_ways(edit sky, 5)
  sky.step()
  expect not sky.reputations.has_bad_name(5) and sky.flock.ledger.refuses(lender, 5)
  make_grudge(edit sky, 9, 5)
  expect sky.reputations.hearers(5) == [9] and sky.reputations.counted(5) == 0
}

fn is_in_front_of(sky: Sky, bird: BirdId, followers: Int) -> Bool {
  sky.skeins.any(skein => skein.line.front_bird() == bird and skein.line.size() == followers + 1)
}

test "a spent bird that its line owes too much keeps the front of it, even of an echelon" {
  front: BirdId = each(2, 5)
  var sky = sky_owing([9], [front])
  sky.skeins[1].line.move_front_to(front - 1)
  for follower in [1, 7, 8, 9] { make_debt(edit sky, front, follower, 350) }
  expect sky.flock.share_of_strength(front) < 0.2

  // An echelon takes a little while to get into shape.
  step_until(edit sky, 13, now => now.reputations.cleared > 0, check: now => {
    expect is_in_front_of(now, front, 8) and now.birds[front].act == :cruising
  })

  step_until(edit sky, 1, now => not is_in_front_of(now, front, 8))
}

test "a line whose front bird is making amends joins a longer one only afterward" {
  var sky = sky_owing([3, 9], [2])
  run_for(edit sky, 10)
  expect is_in_front_of(sky, 2, 2) and sky.reputations.cleared == 1
  step_until(edit sky, 30, now => sizes_in(now).any(size => size >= 11))
}

// Bird 1 comes to owe bird 2 so much that it will hang back after riding for this long.
fn leave_room_for(edit sky: Sky, seconds: Int) {
  make_debt(edit sky, 2, 1, hanging_back_debt - seconds * moments_per_second)
}

test "after 15 s without a rider a bird leaves, and keeps its count" {
  var sky = sky_owing([2], [2])
  leave_room_for(edit sky, seconds: 4)
  run_for(edit sky, 4)
  for _ in 0..300 {
    sky.step()
    expect is_in_front_of(sky, 2, 1)
      and sky.birds[1].hangs_back
      and sky.reputations.counted(2) == 80
  }

  sky.step()
  expect is_in_front_of(sky, 2, 0) and sky.reputations.counted(2) == 80
}

test "one moment with a rider starts the 15 s again, and time alone is no part of them" {
  var sky = sky_owing([2], [2])
  for moment in 1..=599 {
    sky.birds[1] = Ibis(sky.birds[2].at + vec2(if moment == 299 { -1.5 } else { -9 }, -1))
    sky.step()
    expect is_in_front_of(sky, 2, 1)
  }

  run_for(edit sky, 20)
  expect is_in_front_of(sky, 2, 0)
    and (sky.reputations.counted(2), sky.reputations.unridden(2)) == (1, 0)
}

test "a bird that has just given in flies to the front of nine strangers, and clears its name" {
  var sky = sky_owing([9, 1], [])
  make_grudge(edit sky, lender, 10)
  while sky.flock.share_of_strength(10) >= 0.22 { make_debt(edit sky, lender, 10, 1) }
  sky.step()
  expect sky.owes_amends(10)
  step_until(edit sky, 30, now => is_in_front_of(now, 10, 9))

  var strength = sky.flock.strengths[10], due = sky.reputations.counted(10)
  step_until(edit sky, 15, now => now.reputations.cleared > 0, check: now => {
    expect is_in_front_of(now, 10, 9) and now.flock.strengths[10] <= strength
    strength = now.flock.strengths[10]
    due += Int(now.flock.helpers.has(some(10)))
    expect (now.reputations.cleared, now.reputations.counted(10)) == (due / 200, due % 200)
  })

  expect not sky.owes_amends(10) and sky.flock.ledger.owed(lender, 10) == refused_debt
}

test "a bird gets to the front from anywhere in its line, past a front bird that refuses it" (
  seed: u16,
) {
  var chance = random.new(seed), sky = sky_owing([25], [])
  debtor: BirdId = 13 + chance.between(2, 12) * (chance.below(2) * 2 - 1)
  make_grudge(edit sky, 13, debtor)
  shirkers.change_ways(edit sky, debtor)
  step_until(edit sky, 8, now => now.skeins.any(skein => skein.line.front_bird() == debtor))
  expect sky.skeins[1].line.front_bird() == debtor and sky.refusals == 0
  expect sky.skeins[1].line.birds.all(id => sky.birds[id].at.x < sky.birds[debtor].at.x + 1.5)
  step_until(edit sky, 13, now => now.reputations.cleared == 1)
}

test "a bird that's refusing another sets off for the front only once that has shown for 2.5 s" {
  var sky = sky_owing([9], [1])
  sky.birds[1].begin(:refusing)
  run_for(edit sky, 2)
  expect sky.birds[1].act == :refusing
  step_until(edit sky, 0.7, now => now.birds[1].act == :overtaking)
}

test "of two birds that owe amends in one line, one counts nothing until the other is cleared" {
  debtors: List<BirdId> = each([1, 9], [3, 4], [5, 6], [8, 2])
  var sky = sky_owing([9], debtors)
  step_until(edit sky, 19, now => now.reputations.cleared > 0, check: now => {
    expect debtors.any(id => now.reputations.counted(id) == 0)
  })

  expect debtors.all(id => sky.reputations.counted(id) == 0)
  step_until(edit sky, 16, now => now.reputations.cleared == 2)
}

test "a bird that left at 4 s needs just 6 s more, even of a line that its follower joins first" {
  var sky = sky_owing([2, 9], [2])
  leave_room_for(edit sky, seconds: 4)
  step_until(edit sky, 19.1, now => is_in_front_of(now, 2, 0))
  var helping = 0
  step_until(edit sky, 36, now => now.reputations.cleared > 0, check: now => {
    if now.birds[2].leader is none and now.flock.helpers.has(some(2)) { helping += 1 }
  })

  expect helping == 120
  expect sky.skeins.any(skein => skein.line.front_bird() == 2 and skein.line.birds.has(1))
}

test "a bird gets to the front from the tip of a long line, even in a gale" {
  var sky = sky_owing([51], [1])
  sky.skeins[1].whim = 0
  while sky.skeins[1].liked_size(35) < 60 { sky.skeins[1].whim += 1 }
  if each(false, true) { sky.wind.blow(sky.birds[26].at, sky.birds[26].at, 20) }
  step_until(edit sky, 15, now => now.reputations.counted(1) > 0)
}
