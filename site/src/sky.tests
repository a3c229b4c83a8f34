import ./staging { run_for }

test "most birds find a wake, and the migration stays together" {
  var sky = Sky(1, count: 300)
  run_for(edit sky, 8)
  expect sky.flock.helpers.count(helper => helper is not none) > 240
  expect sky.birds.all(bird => (bird.at / sky_reach).length() < 1.5)
}
