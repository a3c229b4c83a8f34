// Bird 1 follows bird 0, from this far behind it and this far to one side.
fn pair(behind: i32, aside: i32, headwind: Headwind = 0) -> List<Flight> {
  [
    Flight { pose: Pose { x: 0, y: 0 }, headwind },
    Flight { pose: Pose { x: -behind, y: aside }, following: 0, headwind },
  ]
}

test "a bird behind a wingtip tires less than its leader, and both remember it" {
  var flock = Flock([100, 100], 50_000)
  flock.fly(pair(130, 105))
  expect flock.strengths == [49_930, 50_076]
  expect flock.ledger.tally(0, 1).given == 1 and flock.ledger.tally(1, 0).received == 1
}

test "following from outside the wake saves nothing" {
  (behind, aside) = each((130, 0), (130, 161), (231, 105), (0, 105), (-130, 105))
  var flock = Flock([100, 100], 50_000)
  flock.fly(pair(i32(behind), i32(aside)))
  expect flock.strengths == [49_930, 49_930]
  expect flock.ledger.owed(0, 1) == 0
}

test "a bird that's refused gains nothing by staying in the wake" {
  var flock = Flock([2, 100], 50_000)
  for _ in 0..3 { flock.fly(pair(130, 105)) }
  strength = flock.strengths[1]
  flock.fly(pair(130, 105))
  expect flock.helpers[1] is none and flock.strengths[1] < strength
  expect flock.ledger.owed(0, 1) == 3
}

// In a gale a follower levels off at 45%, and after 20 seconds it has come down to just under 70%.
test "a gale drains a leader altogether, while its follower holds on" {
  var flock = Flock([9999, 9999], full_strength)
  for _ in 0..20 * moments_per_second { flock.fly(pair(130, -105, headwind: 100)) }
  expect flock.strengths[0] == 0 and flock.strengths[1] > 69_000
}

test "a bird that a gale has drained gets nothing back until it finds a wake" {
  var flock = Flock([9999, 9999], 0)
  for _ in 0..60 * moments_per_second { flock.fly(pair(130, 105)) }
  expect flock.strengths[0] == 0 and flock.strengths[1] > 70_000
}
