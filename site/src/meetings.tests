import ./shirkers
import ./staging { make_debt, make_grudge, pass_word, run_for, sky_of }

test "a lone bird joins a chevron, and finds a wake there" {
  var sky = sky_of([9, 1])
  run_for(edit sky, 8)
  expect sky.skeins.size == 1 and sky.flock.helpers[9] is not none
}

test "two small chevrons become one" {
  var sky = sky_of([7, 7])
  run_for(edit sky, 15)
  expect sky.skeins.map(skein => skein.line.size()) == [14]
}

test "two lone birds pair up" {
  var sky = sky_of([1, 1])
  run_for(edit sky, 10)
  expect sky.skeins.size == 1
}

test "chevrons that are already long stay apart" {
  var sky = sky_of([55, 55])
  run_for(edit sky, 5)
  expect nearest_berth(sky, each(0, 1), sky.skeins.map(skein => skein.airspace(sky.birds))) is none
}

test "a line loses nobody if its front bird turns shirker just as it passes another's arm" {
  var sky = Sky.of(1, [(9, vec2(0, 0)), (3, vec2(0, 5))])
  make_debt(edit sky, 1, 0, each(0..20))  // This runs the clock on, to each moment of a second.
  expect shirkers.corrupt(edit sky, 10)
  sky.step()
  expect sky.skeins.flat_map(skein => skein.line.birds).sorted() == sky.ids()
}

test "a line doesn't bring a shirker in to one that refuses it, but may bring a bird that's fair" {
  is_shirker = each(true, false)
  var sky = sky_of([9, 3])
  make_debt(edit sky, 0, 9, 999)
  sky.birds[9].is_shirker = is_shirker
  berth = nearest_berth(sky, 1, sky.skeins.map(skein => skein.airspace(sky.birds)))
  expect (berth is none) == is_shirker
}

test "nor does a line bring a shirker in to one that has only heard of it" {
  is_shirker = each(true, false)
  var sky = Sky.of(1, [(9, vec2(0, 0)), (3, vec2(0, 25)), (1, vec2(0, 2000))])
  make_grudge(edit sky, 12, 9)
  pass_word(edit sky, 12, 0)
  sky.birds[9].is_shirker = is_shirker
  berth = nearest_berth(sky, 1, sky.skeins.map(skein => skein.airspace(sky.birds)))
  expect (berth is none) == is_shirker
}
