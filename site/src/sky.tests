import ./staging { run_for }
import ./tallies

test "most birds find a wake, and the migration stays together" {
  var sky = Sky(1, count: 300)
  run_for(edit sky, 8)
  expect sky.flock.helpers.count(helper => helper is not none) > 240
  expect sky.birds.all(bird => (bird.at / sky_reach).length() < 1.5)
}

// This goes by the bodies in the sky, and not by the poses that the flock's rules are given.
fn expect_rules_kept(sky: Sky) {
  for id, bird in sky.birds {
    if sky.flock.helpers[id] is some(helper) {
      lead = sky.birds[helper].at - bird.at
      expect bird.leader == helper and 0.48 < lead.x < 2.32 and lead.y.abs() < 2.8
    }

    // A bird is only behind one that refuses it if this very moment took it past the limit.
    if bird.leader is some(leader) and sky.flock.ledger.refuses(leader, id) {
      expect sky.flock.helpers[id] == leader and bird.is_shirker
    }
  }

  in_lines = sky.skeins.flat_map(skein => skein.line.birds).sorted()
  expect in_lines == List.filled_by(sky.birds.size, id => Size(id))
  expect sky.skeins.all(
    skein => skein.line.size() == 1 or not sky.birds[skein.line.leader()].is_shirker
  )
}

fn ordinary_tallies(sky: Sky, bird: BirdId) -> Int {
  sky.flock.ledger.memories[bird].tallies.count(
    (other, _) => not sky.flock.ledger.is_grudge(bird, other)
  )
}

test "five minutes of gales and shirkers break no rule, and the chevrons re-form" {
  set_time_limit(2m)
  var sky = Sky(each(1, 2), count: 400)
  for second in 0..300 {
    if second < 200 and second % 20 == 0 {
      _ = shirkers.corrupt(edit sky, second * 2)
      sky.wind.blow(sky.birds[second].at, sky.birds[399 - second].at, 20)
    }

    for _ in 0..moments_per_second {
      sky.step()
      expect_rules_kept(sky)
    }
  }

  expect sky.refusals > 10
  expect sky.skeins.filter(skein => skein.line.size() >= 15).sum(skein => skein.line.size()) > 280
  expect sky.birds.all(bird => (bird.at / sky_reach).length() < 1.5)
  for bird in 0..400 { expect ordinary_tallies(sky, bird) <= tallies.capacity + 4 }
}

test "where all take their turns, nobody is ever refused" {
  set_time_limit(2m)
  var sky = Sky(3, count: 400)
  run_for(edit sky, 240)
  expect sky.refusals == 0
}
