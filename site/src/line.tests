fn chevron() -> Line { Line([10, 11, 12, 13, 14, 15, 16], front: 2) }

test "a trade moves a bird one place toward the front, on either arm" {
  var line = chevron()
  line.trade(0)
  line.trade(3)
  expect line == Line([11, 10, 13, 12, 14, 15, 16], front: 2)
}

test "a cut takes the birds behind it, and not those ahead" {
  var line = chevron()
  expect line.cut(5) == Line([15, 16], front: 0)
  expect line.cut(1) == Line([10, 11], front: 1)
  expect line == Line([12, 13, 14], front: 0)
}

test "when the front bird leaves, the longer arm takes over" {
  var right_heavy = chevron(), left_heavy = Line([1, 2, 3, 4], front: 2)
  expect right_heavy.remove(2) == 12 and right_heavy.front_bird() == 13
  expect left_heavy.remove(2) == 3 and left_heavy.front_bird() == 2
}

test "a newcomer follows the bird before its gap" {
  gap = each(0..=7)
  var line = chevron()
  expected = line.bird_before(gap)
  line.insert(gap, 99)
  expect line.ahead_of(gap).map(ahead => line.birds[ahead]) == expected
}

test "an absorbed line lengthens both arms" {
  var line = Line([1, 2, 3], front: 1)
  line.absorb(Line([7, 8, 9], front: 1), 2)
  expect line == Line([7, 8, 1, 2, 3, 9], front: 3)
}

test "an echelon evens up into a chevron" {
  var line = Line([1, 2, 3, 4, 5, 6, 7], front: each(0, 6))
  while line.evener_front() is some(place) { line.move_front_to(place) }
  expect line.front_bird() == 4
}
