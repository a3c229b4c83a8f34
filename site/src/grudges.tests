// A grudge, from the moment that it begins until it's repaid.
import random
import shading { vec2 }
import ./ibis { Ibis }
import ./line { Line }
import ./portrait { Portrait }
import ./shirkers
import ./sky { Sky }
import ./staging { all_alike, make_debt, refused_debt, run_for, sky_of, step_until, usual_limit }
import ./tallies { BirdId }

const lender: BirdId = 0
const debtor: BirdId = 9

// The lender has led a shirker until it refused it, and has since been led for `repaid` moments.
fn after_refusal(sizes: [Size], repaid: Int, apart: F32 = 25) -> Sky {
  var sky = all_alike(sky_of(sizes, apart))
  expect shirkers.corrupt(edit sky, debtor)
  make_debt(edit sky, lender, debtor, refused_debt)
  make_debt(edit sky, debtor, lender, repaid)
  sky
}

fn share_a_line(sky: Sky) -> Bool {
  sky.skeins.any(skein => skein.line.birds.has(lender) and skein.line.birds.has(debtor))
}

test "a shirker that has repaid one moment is kept out of the line, until it's spent and gives in" {
  var sky = after_refusal([9, 1], repaid: 1)
  step_until(edit sky, 129, now => not now.birds[debtor].is_shirker, check: now => {
    expect not share_a_line(now)
  })

  expect sky.flock.share_of_strength(debtor) < 0.22
}

// A bird's first tally, as its card has it.
fn first_row(sky: Sky, bird: BirdId) -> (Text, Bool, Bool) {
  row = Portrait.of(sky, bird).companions[0]
  ("Gave {row.given}, got {row.received}", row.is_refused, row.refuses)
}

test "both cards mark a grudge until its last moment is repaid, and then the shirker may cut in" {
  var sky = after_refusal([9, 1], repaid: refused_debt - 1)
  expect first_row(sky, lender) == ("Gave 20.20, got 20.15", true, false)
  expect first_row(sky, debtor) == ("Gave 20.15, got 20.20", false, true)

  make_debt(edit sky, debtor, lender, 1)
  expect first_row(sky, lender) == ("Gave 20.20, got 20.20", false, false)
  expect first_row(sky, debtor) == ("Gave 20.20, got 20.20", false, false)
  run_for(edit sky, 8)
  expect share_a_line(sky) and sky.birds[debtor].is_shirker
}

test "after a grudge is repaid, it takes a whole limit to start another" {
  var sky = after_refusal([9, 1], repaid: refused_debt)
  make_debt(edit sky, lender, debtor, usual_limit)
  expect first_row(sky, lender) == ("Gave 40.35, got 20.20", false, false)
  make_debt(edit sky, lender, debtor, 1)
  expect first_row(sky, lender) == ("Gave 40.40, got 20.20", true, false)
}

test "a half-repaid grudge outlasts newer tallies, and doesn't count as one of the 12" {
  // These birds are too far apart to meet.
  var sky = after_refusal(List.filled(17, 1), repaid: 200, apart: 300)
  for other in 1..17 {
    if other != debtor { make_debt(edit sky, lender, other, 1) }
  }

  run_for(edit sky, 15)
  expect sky.flock.ledger.memories[lender].tallies.keys().sorted() == sky.ids()[4..]
  expect first_row(sky, lender) == ("Gave 20.20, got 10.00", true, false)
  expect first_row(sky, debtor) == ("Gave 10.00, got 20.20", false, true)
}

test "a bird rides the wake of one that it refuses, until that has repaid it" {
  var sky = after_refusal(List.filled(10, 1), repaid: 200, apart: 300)
  shirkers.change_ways(edit sky, debtor)
  sky.birds[lender] = Ibis(sky.birds[debtor].at + vec2(-1.3, 1))
  sky.skeins[debtor].line = Line([debtor, lender])
  _ = sky.skeins.swap_remove(lender)
  for _ in 200..refused_debt {
    expect sky.flock.ledger.refuses(lender, debtor)
    sky.step()
  }

  expect first_row(sky, lender) == ("Gave 20.20, got 20.20", false, false)
}

test "a line breaks behind a bird that refuses a fair debtor, even a bird that's due for a swap" {
  var sky = after_refusal([9, 1], repaid: 200)
  shirkers.change_ways(edit sky, debtor)
  make_debt(edit sky, 7, 8, each(0, 300))  // This tires the lender, which then asks sooner.
  sky.skeins[0].line.insert(0, debtor)
  _ = sky.skeins.pop()
  sky.birds[debtor] = Ibis(sky.birds[lender].at + vec2(-1.3, -1))
  sky.step()
  expect sky.skeins.any(skein => skein.line.birds == [debtor]) and sky.refusals == 1
  expect sky.flock.helpers[debtor] is none
  expect first_row(sky, lender) == ("Gave 20.20, got 10.00", true, false)
}

test "a refusal parts the two birds, whatever the line's shape and whoever else is due a turn" (
  seed: u16,
) {
  var chance = random.new(seed), sky = Sky.of(seed, [(Size(chance.between(2, 9)), vec2(0, 0))])
  edit line = sky.skeins[0].line
  line.move_front_to(chance.below(line.size()))
  pairs: List<(BirdId, BirdId)> = line.birds.filter_map(id => (try line.ahead_of(id), id))
  (refuser, refused) = pairs[chance.below(pairs.size)]
  make_debt(edit sky, refuser, refused, 481)
  make_debt(edit sky, refused, refuser, chance.below(300))
  for (leader, follower) in pairs { make_debt(edit sky, leader, follower, chance.below(300)) }
  sky.birds[refused].is_shirker = chance.chance(0.3)

  sky.step()
  expect not sky.skeins.any(
    skein => skein.line.birds.has(refuser) and skein.line.birds.has(refused)
  )
}
