import ./plumage { Figure }
import ./staging { make_debt, run_for }
import ./tallies

test "most birds find a wake, and the migration stays together" {
  var sky = Sky(1, count: 300)
  run_for(edit sky, 8)
  expect sky.flock.helpers.count(helper => helper is not none) > 240
  expect sky.birds.all(bird => (bird.at / sky_reach).length() < 1.5)
}

test "the migration begins within its bounds" {
  expect Sky(each(1, 2, 3)).birds.all(bird => (bird.at / extents.bounds).max_abs_component() < 1)
}

test "the birds' limits are spread over all of 15 to 24 seconds" {
  limits = Sky(1).flock.ledger.memories.map(memory => memory.limit)
  expect (limits.size, limits.min(), limits.max()) == (2400, 300, 480)
  for second in 15..24 { expect limits.count(limit => limit / 20 == second) > 200 }
}

// How far inside the giver's wake the rider is drawn, in meters. It's negative if it's outside.
fn depth_in_wake(giver: Figure, rider: Figure) -> F32 {
  behind = giver.at.x - rider.at.x
  track = giver.at - giver.heading * (behind / giver.heading.x)
  aside = (rider.at.y - track.y).abs()
  min(min(behind - 0.5, 2.3 - behind), min(aside - 0.5, 1.6 - aside))
}

test "birds are helped where they're drawn in a wake, in gentle turns and in sharp ones" {
  var sky = Sky(1, count: 300), in_sharp_turns = 0, only_by_turning = 0
  sky.wind.blow(vec2(0, -40), vec2(0, 40), 20)
  for _ in 0..30 * moments_per_second {
    sky.step()
    figures = plumage.figures(sky, 0)
    for id, bird in sky.birds {
      leader = bird.leader else continue
      (giver, depth) = (figures[leader], depth_in_wake(figures[leader], figures[id]))
      if sky.flock.helpers[id] is none {
        expect depth < 0.06 or bird.hangs_back
        continue
      }

      expect depth > -0.06
      if giver.heading.y.abs() > 0.25 { in_sharp_turns += 1 }
      if depth_in_wake(Figure { ..giver, heading: vec2(1, 0) }, figures[id]) < -0.1 {
        only_by_turning += 1
      }
    }
  }

  expect in_sharp_turns > 100 and only_by_turning > 100
}

test "a bird is drawn heading the way that it moved through the air, between its two places" {
  var sky = Sky(1, count: 300)
  run_for(edit sky, 15)
  before = plumage.figures(sky, 0)
  sky.step()
  (halfway, after) = (plumage.figures(sky, moment_seconds / 2), plumage.figures(sky, 0))
  for id, figure in after {
    expect figure.at == sky.birds[id].at
    expect (halfway[id].at - before[id].at.mix(figure.at, 0.5)).length() < 0.001
    track = figure.at - before[id].at + vec2(9 * moment_seconds, 0)
    expect (figure.heading.y / figure.heading.x - (track.y / track.x).clamp(-0.5, 0.5)).abs()
      < 0.001
  }

  expect after.count(figure => figure.heading.y.abs() > 0.1) > 20
}

// This goes by the bodies in the sky, and not by the poses that the flock's rules are given.
fn expect_rules_kept(sky: Sky) {
  for id, bird in sky.birds {
    // The proofs about a body's wake only cover these places and speeds.
    expect bird.at.max_abs_component() <= 9000 and bird.velocity.max_abs_component() <= 7
    if sky.flock.helpers[id] is some(helper) {
      lead = sky.birds[helper].at - bird.at
      expect bird.leader == helper and 0.48 < lead.x < 2.32 and lead.y.abs() < 2.8

      // This moment's help is in both tallies, however many each bird has had to forget.
      (mine, theirs) = (sky.flock.ledger.tally(id, helper), sky.flock.ledger.tally(helper, id))
      expect mine.received == theirs.given > 0 and mine.last_moment == sky.flock.moment
    }

    // A bird is only behind one that refuses it if this very moment took it past the limit.
    if bird.leader is some(leader) and sky.flock.ledger.refuses(leader, id) {
      expect sky.flock.helpers[id] == leader and bird.is_shirker
    }
  }

  in_lines = sky.skeins.flat_map(skein => skein.line.birds).sorted()
  expect in_lines == List.filled_by(sky.birds.size, id => Size(id))
  expect sky.skeins.all(
    skein => skein.line.size() == 1 or not sky.birds[skein.line.front_bird()].is_shirker
  )
}

fn ordinary_tallies(sky: Sky, bird: BirdId) -> Int {
  sky.flock.ledger.memories[bird].tallies.count(
    (other, _) => not sky.flock.ledger.is_grudge(bird, other)
  )
}

test "a bird with too many ordinary tallies forgets the stalest every five seconds, down to 12" {
  // These birds are too far apart to meet, and bird 0 last saw each in the order of their numbers.
  var sky = Sky.of(1, List.filled_by(17, k => (Size(1), vec2(0, F32(k) * 300))))
  make_debt(edit sky, 0, 1, 999)
  for companion in 2..17 { make_debt(edit sky, 0, companion, 1) }
  for stalest in [3, 4, 5, 5] {
    run_for(edit sky, 5)
    expect sky.flock.ledger.memories[0].tallies.keys().sorted() == [Size(1)] + sky.ids()[stalest..]
  }
}

test "five minutes of gales and shirkers break no rule, and the chevrons re-form" {
  set_time_limit(2m)
  var sky = Sky(each(1, 2), count: 400)
  for second in 0..300 {
    if second < 200 and second % 20 == 0 {
      for bird in [second * 2, second * 2 + 20] { _ = shirkers.corrupt(edit sky, bird) }
      sky.wind.blow(sky.birds[second].at, sky.birds[399 - second].at, 20)
    }

    for _ in 0..moments_per_second {
      sky.step()
      expect_rules_kept(sky)
    }
  }

  expect sky.refusals > 10 and sky.reputations.cleared > 0
  expect sky.skeins.filter(skein => skein.line.size() >= 15).sum(skein => skein.line.size()) > 280
  expect sky.birds.all(bird => (bird.at / sky_reach).length() < 1.5)
  for bird in 0..400 { expect ordinary_tallies(sky, bird) <= tallies.capacity + 4 }
}

// The proofs are about steps that return, so this looks for one that panics, too.
test "a crowded sky breaks no rule while the viewer turns its front birds and blows at it" (
  seed: u16,
) {
  var viewer = random.new(seed)
  var sky = Sky.of(
    seed,
    List.filled_by(8, k => (Size(viewer.between(1, 9)), vec2(F32(k % 2) * 6, F32(k) * 4))),
  )

  for _ in 0..40 * moments_per_second {
    line = sky.skeins[viewer.below(sky.skeins.size)].line
    (front_bird, anyone) = (line.front_bird(), line.birds[viewer.below(line.size())])
    match viewer.below(60) {
      0..=2 => shirkers.change_ways(edit sky, front_bird)
      3..=5 => shirkers.change_ways(edit sky, anyone)
      6 => sky.wind.blow(sky.birds[front_bird].at, sky.birds[anyone].at, 9)
      else => {}
    }

    sky.step()
    expect_rules_kept(sky)
  }
}

test "where all take their turns, nobody is ever refused" {
  set_time_limit(2m)
  var sky = Sky(3, count: 400)
  run_for(edit sky, 240)
  expect sky.refusals == 0
}

// Sums of every bird's place, strength and tallies, which almost any change to the flight alters.
// Take their figures afresh only for a change that's meant to alter it.
fn fingerprint(sky: Sky) -> (Int, Int, Int) {
  (
    sky.ids().sum(id => (id + 1) * (Int(sky.birds[id].pose().x) + 3 * sky.birds[id].pose().y)),
    sky.ids().sum(id => (id + 1) * sky.flock.strengths[id]),
    sky.flock.ledger.memories.sum(memory => memory.tallies.values().sum(tally => tally.given)),
  )
}

test "fair birds have just these places, strengths and tallies 90 s after a gale" {
  var sky = Sky(1, count: 300)
  sky.wind.blow(vec2(0, -40), vec2(0, 40), 20)
  run_for(edit sky, 90)
  expect fingerprint(sky) == (-442434223, 3403317616, 456559)
}

test "refusals and amends leave just these places, strengths and tallies 150 s after a gale" {
  var sky = Sky(2, count: 300)
  for k in 0..20 { expect shirkers.corrupt(edit sky, k * 15) }
  sky.wind.blow(vec2(0, -40), vec2(0, 40), 20)
  run_for(edit sky, 150)
  expect sky.refusals > 0 and sky.reputations.cleared > 0
  expect fingerprint(sky) == (-133696236, 3416991928, 711817)
}
