import ./staging { make_debt, run_for, sky_of, step_until }

test "two birds share the front, and neither gets far into debt" {
  var sky = sky_of([2]), moments_in_front = 0
  for _ in 0..200 * moments_per_second {
    sky.step()
    if sky.skeins[0].line.front_bird() == 0 { moments_in_front += 1 }
    expect not sky.flock.ledger.is_grudge(0, 1)
  }

  expect 80 < moments_in_front / moments_per_second < 120
}

test "birds that swap really do pass each other" {
  var sky = sky_of([2])
  expect sky.birds[1].at.x > sky.birds[0].at.x
  step_until(edit sky, 18, now => now.skeins[0].line.front_bird() == 0)
  run_for(edit sky, 2)
  expect sky.birds[0].at.x > sky.birds[1].at.x and sky.flock.helpers[1] == 0
}

test "a tired bird asks for a swap sooner" {
  (fresh, tired) = (Flock([400], 90_000), Flock([400], 10_000))
  expect turn_length(fresh, 0) == 280 and turn_length(tired, 0) == 84
}

test "a fair bird that can't swap hangs back before it's refused" {
  var sky = sky_of([2])
  for _ in 0..40 * moments_per_second {
    sky.birds[1].begin(:dropping_back)
    sky.step()
  }

  expect not sky.flock.ledger.refuses(1, 0)
  expect sky.birds[1].at.x - sky.birds[0].at.x > 2.3
}

test "a fair bird that hangs back takes no help while it's still in the wake, but a shirker does" {
  (room, is_shirker, is_helped) = each((41, false, true), (40, false, false), (0, true, true))
  var sky = sky_of([2])
  debt = sky.flock.ledger.limit(1) - room
  make_debt(edit sky, 1, 0, debt)
  sky.birds[0].is_shirker = is_shirker
  sky.birds[1].begin(:dropping_back)  // It's too busy to offer a swap.
  sky.step()
  expect sky.birds[0].leader == 1 and sky.birds[1].pose().shelters(sky.birds[0].pose())
  expect (sky.flock.helpers[0] == 1) == is_helped
  expect sky.flock.ledger.owed(1, 0) == debt + Int(is_helped)
}

test "an echelon evens up as it flies" {
  var sky = sky_of([9])
  sky.skeins[0].line.move_front_to(0)
  run_for(edit sky, 15)
  expect sky.skeins[0].line.lopsidedness().abs() <= 3
}
