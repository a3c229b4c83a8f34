import shading { vec2 }

test "a bird is heard from 10 m away in any direction, and from no farther" {
  start = each(vec2(0, 0), vec2(-10.5, 21.75), vec2(-0.25, -11))
  step = each(vec2(10, 0), vec2(0, -10), vec2(-6, 8))
  expect tellers([Ibis(start), Ibis(start + step)])[0].has(1)
  expect not tellers([Ibis(start), Ibis(start + step * 1.0001)])[0].has(1)
}

test "the tellers are those that a look at every pair finds" (places: List<(i8, i8, Bool)>) {
  birds = places.map(((x, y, is_shirker)) => Ibis { ..Ibis(vec2(F32(x), F32(y)) / 4), is_shirker })
  for listener, found in tellers(birds) {
    expect found.sorted() == List
      .filled_by(birds.size, id => Size(id))
      .filter(id => not birds[id].is_shirker and (birds[id].at - birds[listener].at).length() <= 10)
  }
}
