fn chevron_at(front: Vec2, arm: F32) -> Airspace {
  Airspace(front, front + spacing * vec2(-arm, -arm), front + spacing * vec2(-arm, arm))
}

test "two chevrons whose arms cross are pushed until they don't" {
  still = chevron_at(vec2(0, 0), 15)
  var front = vec2(-2, 16)
  expect chevron_at(front, 15).left.escape(still.right) != Vec2.zero()
  for _ in 0..100 { front += chevron_at(front, 15).push_from(still) * 0.2 }
  expect chevron_at(front, 15).left.escape(still.right) == Vec2.zero()
}

test "a small chevron may nest inside a large one" {
  (large, small) = (chevron_at(vec2(0, 0), 30), chevron_at(vec2(-25, 0), 5))
  for arm in [small.left, small.right] {
    expect arm.escape(large.left) == Vec2.zero() and arm.escape(large.right) == Vec2.zero()
  }
}

test "a skein isn't pushed by itself, or by a far one" {
  own = chevron_at(vec2(0, 0), 10)
  expect own.push_from(each(own, chevron_at(vec2(0, 80), 10))) == Vec2.zero()
}
