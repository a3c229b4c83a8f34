// Whether a bird that has left birds 1, 2 and 3 shuns a line of these, narrowly and broadly.
fn shuns(birds: [BirdId]) -> (Bool, Bool) {
  leaver = Skein { line: Line([0]), whim: 0, old_companions: [1, 2, 3] }
  other = Skein { line: Line(birds), whim: 0 }
  (leaver.shuns_narrowly(other), leaver.shuns_broadly(other))
}

test "only the broad sense shuns a line that has most of the old companions among strangers" {
  expect shuns([1]) == (true, true)
  expect shuns([1, 2, 8, 9]) == (false, true)
  expect shuns([1, 8]) == (false, false)
}
