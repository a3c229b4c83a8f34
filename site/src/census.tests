import ./staging { sky_of }

test "the census counts every bird, and only followers as in a wake" {
  var sky = sky_of([3, 7])
  expect shirkers.corrupt(edit sky, 0)
  sky.step()
  census = Census.of(sky)
  expect (census.birds, census.percent_in_wakes, census.longest_line) == (10, 80, 7)
  expect (census.shirkers, census.refusals, census.bands.sum()) == (1, 0, 10)
}

test "the spent and the wholly fresh are in the first band and the last" {
  bands = bands_of([0, 3999, 4000, full_strength])
  expect (bands[0], bands[1], bands[band_count - 1]) == (2, 1, 1)
}
