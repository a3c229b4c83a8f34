import random
import shading { direction }
import ./extents { sky_reach }
import ./plumage { Figure }
import ./portrait { Portrait }
import ./staging { cover_with_gales, make_grudge, sky_of }
import ./wind

fn point_of(world: World, id: BirdId) -> Vec2 {
  (world.sky.birds[id].at - world.camera.view().top_left) * world.camera.pixels_per_meter()
}

test "the world moves 20 moments in a second, and none while it's paused" {
  var world = World(1)
  world.advance(0.025)  // This takes it to the middle of a moment.
  start = world.sky.flock.moment
  world.advance(2, is_paused: true)
  world.advance(3)
  expect world.sky.flock.moment == start + 60
}

test "the camera closes in on a tapped bird, and draws back when it's let go" {
  var world = World(1)
  world.obey(:tap(point_of(world, 30)))
  world.advance(3)
  expect world.followed == 30 and world.camera.zoom > 3
  expect (point_of(world, 30) - vec2(640, 400)).length() < 30

  world.obey(:let_go)
  world.advance(3)
  expect world.followed is none and world.camera.zoom < 1.01
}

test "a tap on empty sky lets go, and so does a pan, but a zoom doesn't" {
  var world = World(1)
  world.obey(:follow(30))
  world.obey(:drag_view(vec2(9, 9), vec2(9, 9), 1.2))
  expect world.followed == 30
  world.obey(each(Request.tap(vec2(9000, 0)), Request.drag_view(vec2(0, 0), vec2(80, 0), 1)))
  expect world.followed is none
}

// After 1 s the viewer pauses, follows Orino, and zooms in as far as the view goes.
fn close_up(window: Vec2) -> World {
  var world = World(1)
  world.camera.window = window
  world.advance(1)
  for request in [Request.find_bird, :zoom_by(1.7), :zoom_by(1.7)] { world.obey(request) }
  world.advance(4, is_paused: true)
  world
}

test "up close, a tap on a wing or a head follows that bird, and one on open sea lets go" {
  for (window, point, name) in [
    (vec2(1280, 800), vec2(737, 287), "Marysa"),
    (vec2(1280, 800), vec2(300, 400), "nobody"),
    (vec2(1920, 1080), vec2(1099, 395), "Marysa"),
    (vec2(1920, 1080), vec2(1004, 539), "Orino"),
  ] {
    var world = close_up(window)
    world.obey(:tap(point))
    expect (world.followed.map(id => portrait.name_of(id)) else "nobody") == name
    expect world.camera.wanted_zoom == if name == "nobody" { 1 } else { 9 }
  }
}

// Whether the shader paints any of this bird at a place.
fn is_drawn_at(figure: Figure, at: Vec2, pixel_size: F32) -> Bool {
  quad = figure.quad(pixel_size)
  offset = vec2((at - quad.center).dot(quad.across), (at - quad.center).dot(quad.down))
  uv = offset / quad.across.length_squared() / 2 + 0.5
  (uv - 0.5).max_abs_component() <= 0.5 and figure.coverage(uv, pixel_size) > 0
}

test "no part of a bird is drawn beyond a tap's reach, at any zoom or in any beat of its wings" {
  scale = F32(each(2, 10, 42, 60, 99))
  reach = max(tap_reach / scale, plumage.radius)
  var figure = plumage.figures(sky_of([1]), 0)[0]
  figure.stroke = F32(each(0.09, 0.17))
  for beat in 0..63 {
    figure.wingbeat = F32(beat) / 10
    for angle in 0..630 {
      expect not is_drawn_at(figure, figure.at + direction(F32(angle) / 100) * reach, 1 / scale)
    }
  }
}

// Three lines that cross, caught between two moments, in any window and at any zoom.
fn tangled_world(edit chance: random.Rng) -> World {
  var world = World { sky: sky_of([7, 5, 2], apart: 1.3) }
  world.advance(F32(chance.float()) * 3)
  world.camera.window = vec2(F32(chance.between(320, 3840)), F32(chance.between(320, 2160)))
  world.obey(:drag_view(Vec2.zero(), Vec2.zero(), F32(chance.between(-2, 6)).exp2()))
  world
}

test "a tap follows the nearest bird that's drawn under it, or else a near one, or else nobody" (
  seed: u16,
) {
  var chance = random.new(seed), world = tangled_world(edit chance)
  (figures, scale) = (plumage.figures(world.sky, world.lag), world.camera.pixels_per_meter())
  for _ in 0..300 {
    stray = any_direction(edit chance) * F32(chance.float()) * [1.1, 80 / scale][chance.below(2)]
    aim = figures[chance.below(figures.size)].at + stray
    point = (aim - world.camera.view().top_left) * scale
    at = world.camera.place_under(point)
    world.obey(:follow(0))
    world.obey(:tap(point))

    nearest_first = world.sky.ids().sorted_by(id => (figures[id].at - at).length_squared())
    distance = (figures[nearest_first[0]].at - at).length()
    if nearest_first.first_where(id => is_drawn_at(figures[id], at, 1 / scale)) is some(id) {
      expect world.followed == id
    } else if distance * scale < 40 or distance < 0.95 {
      expect world.followed == nearest_first[0]
    } else {
      expect world.followed is none
    }
  }
}

test "looking for a shirker goes through them all in turn" {
  var world = World(1), seen = List<BirdId?>()
  world.obey(:find_shirker)
  expect world.followed is none
  for bird in [700, 5, 90] { expect shirkers.corrupt(edit world.sky, bird) }
  for _ in 0..4 {
    world.obey(:find_shirker)
    seen.push(world.followed)
  }

  expect seen == [5, 90, 700, 5]
}

// The viewer drags this place to the middle of the window.
fn pan_to(edit world: World, at: Vec2) {
  point = (at - world.camera.view().top_left) * world.camera.pixels_per_meter()
  world.obey(:drag_view(point, world.camera.window / 2, 1))
}

fn is_in_view(world: World, id: BirdId) -> Bool {
  (point_of(world, id) / world.camera.window - 0.5).max_abs_component() < 0.5
}

test "a bird far beyond the migration's edge stays in view once it's panned to, and can be tapped" {
  var world = World(1)
  stray = world.sky.skeins[0].line.birds[0]
  shift = vec2(sky_reach.x * 1.2 + 35, 0) - world.sky.birds[stray].at
  for id in world.sky.skeins[0].line.birds {
    world.sky.birds[id].at += shift
    world.sky.birds[id].post.at += shift
  }

  pan_to(edit world, world.sky.birds[stray].at)
  for _ in 0..5 * 60 {
    world.advance(1.0 / 60)
    expect is_in_view(world, stray)
  }

  world.obey(:tap(point_of(world, stray)))
  expect world.followed == stray
}

// A few birds and lines, some of them far astray, in any window and at any zoom.
fn scattered_world(edit chance: random.Rng) -> World {
  chevrons = List.filled_by(
    chance.between(1, 12),
    _ => (Size(chance.between(1, 5)), any_direction(edit chance) * F32(chance.below(600))),
  )

  var world = World { sky: Sky.of(1, chevrons) }
  world.camera.window = vec2(F32(chance.between(320, 2560)), F32(chance.between(320, 1440)))
  world.obey(:drag_view(Vec2.zero(), Vec2.zero(), F32(chance.between(-2, 4)).exp2()))
  world
}

fn any_direction(edit chance: random.Rng) -> Vec2 { direction(F32(chance.float()) * 6.3) }

test "the view can be panned by short drags from any bird to any other, and stays there" (
  seed: u16,
) {
  var chance = random.new(seed), world = scattered_world(edit chance)
  birds = world.sky.birds
  (from, to) = (birds[chance.below(birds.size)].at, birds[chance.below(birds.size)].at)
  pan_to(edit world, from)
  for _ in 0..20 {
    pan_to(edit world, world.camera.center + (to - from) / 20)
    world.advance(1, is_paused: true)
  }

  expect (world.camera.center - to).length() < 0.05
}

test "a view that's dragged 5 km from every bird comes back until it shows one" (seed: u16) {
  var chance = random.new(seed), world = scattered_world(edit chance)
  frames_a_second = each(4, 60)
  pan_to(edit world, any_direction(edit chance) * 5600)
  for _ in 0..4 * frames_a_second { world.advance(1 / F32(frames_a_second), is_paused: true) }
  expect world.sky.ids().any(id => is_in_view(world, id))
}

test "of 30 shirkers at least 20 clear their names in six minutes, and most birds keep a wake" {
  set_time_limit(2m)
  var world = World(1)
  world.camera.window = each(vec2(1280, 800), vec2(320, 568), vec2(568, 320))
  for _ in 0..10 { world.obey(:add_shirkers) }
  for _ in 0..6 * 60 { world.advance(1) }
  expect world.sky.reputations.cleared >= 20
  expect world.sky.flock.helpers.count(helper => helper is not none) >= 2400 * 3 / 4
}

test "no rest is given to a front bird, a lone bird, a shirker, one that owes amends, or nobody" {
  (owing, in_front, shirker, lone) = (Size(0), Size(4), Size(6), Size(9))
  var world = World { sky: sky_of([9, 1], apart: 900) }
  make_grudge(edit world.sky, lone, owing)
  for bird in [owing, shirker] { shirkers.change_ways(edit world.sky, bird) }
  world.advance(0.1)
  expect world.sky.birds[owing].act == :overtaking and world.sky.birds[shirker].leader == 5
  expect world.sky.ids().filter(id => not Portrait.of(world.sky, id).can_rest)
    == [owing, in_front, shirker, lone]

  before = copy world.sky.birds
  world.obey(:give_rest)
  for bird in [owing, in_front, shirker, lone] {
    world.obey(:follow(bird))
    world.obey(:give_rest)
  }

  expect world.sky.birds == before
}

// The birds whose cards say that they're resting, and for how much longer.
fn rests_shown(world: World) -> List<(BirdId, Text)> {
  world.sky.ids().filter_map(id => Portrait.of(world.sky, id).rest_left.map(left => (id, "{left}")))
}

test "two birds of a new line rest unfollowed, and a pause takes nothing off their rests" {
  var world = World { sky: sky_of([9]) }
  for request in [Request.follow(1), :give_rest, :follow(5), :give_rest, :let_go] {
    world.obey(request)
  }

  world.advance(600, is_paused: true)
  expect rests_shown(world) == [(1, "10.00"), (5, "10.00")]
  world.advance(3.975)  // This takes it to the middle of the 80th moment.
  expect rests_shown(world) == [(1, "6.00"), (5, "6.00")]
  world.advance(5.95)
  expect rests_shown(world) == [(1, "0.05"), (5, "0.05")]
  world.advance(0.05)
  expect rests_shown(world) == []
}

// The viewer follows the bird, and drags down across it once the wind has died away.
fn expect_gale_from_drag(take world: World, id: BirdId) {
  world.sky.wind = wind.Wind()
  world.obey(:follow(id))
  world.advance(2, is_paused: true)
  point = point_of(world, id)
  world.obey(:blow(point - vec2(0, 100), point + vec2(0, 100)))
  world.sky.step()
  expect world.sky.birds[id].headwind > 0.9
}

test "after 150 s of drags toward the back, a drag across the hindmost bird gives it a gale" {
  set_time_limit(2m)
  var world = World(1)
  for _ in 0..2 { world.obey(:zoom_by(1 / 1.7)) }
  for _ in 0..30 {
    world.advance(5)
    for y in [400, 300, 500] { world.obey(:blow(vec2(640, F32(y)), vec2(10, F32(y)))) }
  }

  // Its line has turned back by itself, and isn't flattened against the bounds.
  hindmost = world.sky.ids().min_by(id => world.sky.birds[id].at.x) else panic("no birds")
  expect -360 < world.sky.birds[hindmost].at.x < -300
  expect_gale_from_drag(world, hindmost)
}

test "after five minutes of gales over every bird, a drag reaches the farthest each way" {
  set_time_limit(3m)
  var world = World(1)
  for _ in 0..5 * 60 {
    cover_with_gales(edit world.sky)
    world.advance(1)
  }

  for way in [vec2(-1, 0), vec2(1, 0), vec2(0, -1), vec2(0, 1)] {
    farthest = world.sky.ids().max_by(id => world.sky.birds[id].at.dot(way)) else panic("no birds")
    expect_gale_from_drag(world, farthest)
  }
}

// Lines have to turn back by themselves for this, since the bounds would only stop them at 380 m.
test "five minutes of gales push no bird over 360 m back, and five of calm leave none over 300 m" {
  set_time_limit(5m)
  var sky = World(1).sky
  for second in 0..10 * 60 {
    if second < 5 * 60 { cover_with_gales(edit sky) }
    for _ in 0..flock.moments_per_second {
      sky.step()
      expect sky.birds.all(bird => bird.at.x >= -360)
    }
  }

  expect sky.birds.all(bird => bird.at.x >= -300)
}
