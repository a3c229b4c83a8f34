import ./staging { run_for, sky_of }

test "a lone bird joins a chevron, and finds a wake there" {
  var sky = sky_of([9, 1])
  run_for(edit sky, 8)
  expect sky.skeins.size == 1 and sky.flock.helpers[9] is not none
}

test "two small chevrons become one" {
  var sky = sky_of([7, 7])
  run_for(edit sky, 15)
  expect sky.skeins.map(skein => skein.line.size()) == [14]
}

test "two lone birds pair up" {
  var sky = sky_of([1, 1])
  run_for(edit sky, 10)
  expect sky.skeins.size == 1
}

test "chevrons that are already long stay apart" {
  var sky = sky_of([55, 55])
  run_for(edit sky, 5)
  expect nearest_berth(sky, each(0, 1), sky.skeins.map(skein => skein.airspace(sky.birds))) is none
}
