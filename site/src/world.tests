fn point_of(world: World, id: BirdId) -> Vec2 {
  (world.sky.birds[id].at - world.camera.view().top_left) * world.camera.pixels_per_meter()
}

test "the world moves 20 moments in a second, and none while it's paused" {
  var world = World(1)
  world.advance(0.025)  // This takes it to the middle of a moment.
  start = world.sky.flock.moment
  world.advance(2, is_paused: true)
  world.advance(3)
  expect world.sky.flock.moment == start + 60
}

test "the camera closes in on a tapped bird, and draws back when it's let go" {
  var world = World(1)
  world.obey(:tap(point_of(world, 30)))
  world.advance(3)
  expect world.followed == 30 and world.camera.zoom > 3
  expect (point_of(world, 30) - vec2(640, 400)).length() < 30

  world.obey(:let_go)
  world.advance(3)
  expect world.followed is none and world.camera.zoom < 1.01
}

test "a tap on empty sky lets go, and so does a pan, but a zoom doesn't" {
  var world = World(1)
  world.obey(:follow(30))
  world.obey(:drag_view(vec2(9, 9), vec2(9, 9), 1.2))
  expect world.followed == 30
  world.obey(each(Request.tap(vec2(9000, 0)), Request.drag_view(vec2(0, 0), vec2(80, 0), 1)))
  expect world.followed is none
}

test "looking for a shirker goes through them all in turn" {
  var world = World(1), seen = List<BirdId?>()
  world.obey(:find_shirker)
  expect world.followed is none
  for bird in [700, 5, 90] { expect shirkers.corrupt(edit world.sky, bird) }
  for _ in 0..4 {
    world.obey(:find_shirker)
    seen.push(world.followed)
  }

  expect seen == [5, 90, 700, 5]
}
