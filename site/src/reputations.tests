import ./shirkers
import ./staging { make_grudge, sky_of }

test "a shirker gets a bad name in the moment that a grudge begins, and just its leader has heard" {
  var sky = sky_of([2])
  expect shirkers.corrupt(edit sky, 0)
  while not sky.flock.ledger.refuses(1, 0) {
    expect not sky.reputations.has_bad_name(0) and sky.time() < 30
    sky.step()
  }

  expect sky.reputations.hearers(0) == [1] and not sky.reputations.has_bad_name(1)
}

test "the bird with a second grudge joins those who have heard" {
  var sky = sky_of([1, 1, 1, 1])
  for lender in [3, 1] { make_grudge(edit sky, lender, 2) }
  expect sky.reputations.hearers(2) == [1, 3]
}
