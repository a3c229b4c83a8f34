// What the picture shows, read from the colors of the canvas.
import shading { Vec2, fract, vec2 }
import test_tabs { css }
import ./greenery
import ./openings { open_amends }
import ./tallies { BirdId }
import ./terrain { Terrain }
import ./viewing { Viewer, open_sky }
import ./portrait

with test_tabs

// ## The birds and the land

test "birds are drawn where they fly, and not in the gaps between them" {
  set_time_limit(8m)
  viewer = open_sky()
  points = viewer.birds_in_view()[..40].map(id => viewer.point_of(id))
  for point in points { expect viewer.color_at(point).r > 220 }
  expect points.count(point => viewer.color_at(point + vec2(9, 0)).r > 220) < 8
}

test "the birds cast shadows on the sea, away from the sun" {
  set_time_limit(8m)
  viewer = open_sky()
  day = Daylight(viewer.twin.time())

  // The ground is half as far again as the birds, so it has 4 pixels to the meter and not 6.
  shadows = viewer.birds_in_view()
    .map(
      id => (viewer.point_of(id) - vec2(320, 240)) / 1.5
        + vec2(320, 240)
        - day.toward_sun * day.shadow_length * 24
    )
    .filter(point => viewer.terrain_at(point).ashore < -8 and viewer.is_empty_at(point))[..20]
  darker =
    shadows.count(point => viewer.color_at(point).b < viewer.color_at(point + vec2(6, 0)).b - 2)
  expect darker >= 15
}

test "up close, a wake shows behind the wingtip that a bird is riding, and not the other" {
  set_time_limit(8m)
  var viewer = open_sky()
  for _ in 0..2 { viewer.click("Zoom in") }
  viewer.watch(2s)
  var lit = 0, tried = 0
  for id in viewer.birds_in_view() {
    giver = viewer.twin.sky.flock.helpers[id] else continue
    side = (viewer.point_of(id).y - viewer.point_of(giver).y).sign()
    behind = vec2(-0.55, 0.78 * side) * viewer.twin.camera.pixels_per_meter()
    ridden = viewer.color_at(viewer.point_of(giver) + behind)
    idle = viewer.color_at(viewer.point_of(giver) + behind * vec2(1, -1))
    tried += 1
    if ridden.b > idle.b + 12 { lit += 1 }
  }

  expect tried >= 8 and lit * 3 > tried * 2
}

fn is_open_farmland(terrain: Terrain) -> Bool {
  greenery.farming(terrain) == 1 and greenery.woodiness(terrain) == 0
}

test "the sea is blue and the farmland is green, where the terrain has them" {
  set_time_limit(8m)
  viewer = open_sky(width: 1100)
  open = viewer.empty_points()
  sea = open.filter(point => viewer.terrain_at(point).ashore < -3)
  farms = open.filter(point => is_open_farmland(viewer.terrain_at(point)))
  expect sea.size > 10 and farms.size > 10
  for color in sea.map(point => viewer.color_at(point)) { expect color.b > color.g }
  for color in farms.map(point => viewer.color_at(point)) { expect color.g > color.b }
}

// ## The wind

fn blues_round(viewer: Viewer, id: BirdId) -> Int {
  viewer.colors_round(id, 2).count(color => color.b > color.g + 15)
}

test "the weather's first squall is drawn in blue over the land" {
  set_time_limit(8m)
  var viewer = open_sky(width: 1100)
  viewer.watch(12s)
  dry = viewer.empty_points().filter(point => viewer.terrain_at(point).ashore > 1)
  windy = dry.filter(point => viewer.wind_at(point) > 0.5)
  calm = dry.filter(point => viewer.wind_at(point) == 0 and viewer.terrain_at(point).height < 0.3)
  expect windy.size > 3 and calm.size > 10
  for color in windy.map(point => viewer.color_at(point)) { expect color.b > color.g + 5 }
  for color in calm.map(point => viewer.color_at(point)) { expect color.b < color.g + 5 }
}

test "a drag draws a headwind, and the birds that it tires turn from white to red" {
  set_time_limit(8m)
  var viewer = open_sky(width: 1100)
  (from, to, aside) = (vec2(900, 60), vec2(900, 400), vec2(700, 120))
  expect viewer.color_at(from.mix(to, 0.3)).b < 70
  viewer.blow(from, to)
  viewer.watch(250ms)
  expect viewer.color_at(from.mix(to, 0.3)).b > 90 and viewer.color_at(aside).b < 70

  viewer.watch(6s)
  (birds, strengths) = (viewer.birds_in_view(), viewer.twin.sky.flock.strengths)
  weakest =
    viewer.color_at(viewer.point_of(birds.min_by(id => strengths[id]) else panic("no birds")))
  freshest =
    viewer.color_at(viewer.point_of(birds.max_by(id => strengths[id]) else panic("no birds")))
  expect weakest.r > 220 and weakest.g < 110 and freshest.g > 235 and freshest.b > 200
}

test "after 150 s of drags toward the back, a drag across the hindmost bird shows wind over it" {
  set_time_limit(32m)
  var viewer = open_sky(width: 1280, height: 800)
  for _ in 0..2 { viewer.press("o") }
  for _ in 0..30 {
    viewer.look_away(5s)
    for y in [400, 300, 500] { viewer.blow(vec2(640, F32(y)), vec2(10, F32(y))) }
  }

  id = viewer.twin.sky.ids().min_by(id => viewer.twin.sky.birds[id].at.x) else panic("no birds")
  viewer.pan_to_bird(id)
  viewer.press("b")
  viewer.watch(2s)
  expect viewer.tab.texts(css(".portrait h2")) == [portrait.name_of(id)]
  expect blues_round(viewer, id) <= 3

  viewer.blow(viewer.point_of(id) - vec2(0, 100), viewer.point_of(id) + vec2(0, 100))
  viewer.watch(250ms)
  expect viewer.twin.sky.birds[id].headwind > 0.9 and blues_round(viewer, id) >= 9
}

// ## Rings and marks

fn yellows_round(viewer: Viewer, id: BirdId) -> Int {
  viewer.colors_round(id, 1.4).count(color => color.r > 190 and color.g > 170 and color.b < 120)
}

fn mark_point(viewer: Viewer, id: BirdId) -> Vec2 {
  viewer.point_of(id) - vec2(0, viewer.twin.camera.pixels_per_meter() + 3.6)
}

fn is_marked(viewer: Viewer, id: BirdId) -> Bool {
  color = viewer.color_at(mark_point(viewer, id))
  color.r < 110 and color.g > 200 and color.b > 220
}

// The birds in view whose marks would be in view too, and wouldn't be under another bird.
fn birds_with_room(viewer: Viewer) -> List<BirdId> {
  birds = viewer.birds_in_view()
  (points, reach) = (birds.map(id => viewer.point_of(id)), viewer.twin.camera.pixels_per_meter())
  birds.filter(id => {
    mark = mark_point(viewer, id)
    mark.y > 3 and points.all(point => (point - mark).length() > reach + 1)
  })
}

test "shirkers wear violet, are called to in green, and are refused in red" {
  set_time_limit(8m)
  var viewer = open_sky()
  for _ in 0..3 { viewer.click("Add shirkers") }
  viewer.watch(250ms)
  shirker = viewer.watch_for((bird, _) => bird.is_shirker)
  expect viewer.colors_round(shirker, 1.3).count(color => color.b > 160 and color.b > color.g + 40)
    >= 7

  caller = viewer.watch_for((bird, time) => bird.act == :asking and 0.2 < fract(time * 1.1) < 0.5)
  radius = 0.4 + 3.2 * fract(viewer.twin.time() * 1.1).sqrt()
  expect viewer.colors_round(caller, radius)
      .count(color => color.g > 150 and color.g > color.r + 40)
    >= 6

  refuser = viewer.watch_for((bird, _) => bird.act == :refusing and bird.act_left > 2)
  expect viewer.colors_round(refuser, 2).count(color => color.r > color.g + 5) >= 6
}

test "a bird that owes amends wears yellow and shows its count, until its name is cleared" {
  set_time_limit(8m)
  var viewer = open_amends()
  bird = viewer.followed()
  count = (F64(viewer.twin.sky.reputations.counted(bird)) / 20.0).to_fixed(2)
  expect viewer.tab.texts(css(".counted, .key .owing")) == ["owes a turn", "{count} of 10 s"]
  expect yellows_round(viewer, bird) >= 7 and viewer.tab.texts(css(".census div")).has("Cleared 0")

  viewer.press("p")
  viewer.watch_until(now => not now.twin.sky.reputations.has_bad_name(bird))
  expect viewer.tab.count(css(".bad-name")) == 0
  expect yellows_round(viewer, bird) <= 1 and viewer.tab.texts(css(".census div")).has("Cleared 1")
}

test "at every zoom, just those who have heard of the followed bird are marked, until it's let go" {
  set_time_limit(8m)
  var viewer = open_sky(width: 568, height: 320)
  for button in ["Add shirkers", "Follow a shirker"] { viewer.click(button) }
  shirker = viewer.followed()
  viewer.watch_until(now => now.twin.sky.reputations.hearers(shirker).size > 20)
  for key in ["", "i", "oo", "oooo"] {
    for press in key.chars { viewer.press("{press}") }
    viewer.watch(if key == "oooo" { 2s } else { 500ms })
    hearers = viewer.twin.sky.reputations.hearers(shirker)
    expect viewer.tab.texts(css(".bad-name")) == ["{hearers.size} have heard"]
    birds = birds_with_room(viewer)
    marked = birds.filter(id => hearers.has(id))
    expect not marked.is_empty()
    for id in marked[..min(marked.size, 12)] {
      expect is_marked(viewer, id) and viewer.color_at(viewer.point_of(id)).r > 150
    }

    unmarked = birds.filter(
      id => hearers.all(other => (viewer.point_of(other) - viewer.point_of(id)).length() > 9)
    )

    expect not unmarked[..min(unmarked.size, 12)].any(id => is_marked(viewer, id))
    expect key != "oooo" or (unmarked.size > 12 and viewer.twin.camera.zoom < 0.36)
  }

  viewer.click("Stop following")
  viewer.watch(250ms)
  hearers = birds_with_room(viewer).filter(id => viewer.twin.sky.reputations.has_heard(id, shirker))
  expect not hearers[..12].any(id => is_marked(viewer, id))
}
