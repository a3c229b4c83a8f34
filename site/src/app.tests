import shading { Vec2, fract }
import test_tabs { BoundingBox, BrowserTab, css, open_tab, wait }
import ./daylight { Daylight }
import ./greenery
import ./tallies { BirdId }
import ./terrain { Terrain }
import ./viewing { Viewer, open_sky }

with test_tabs

test "birds are drawn where they fly, and not in the gaps between them" {
  set_time_limit(8m)
  viewer = open_sky()
  points = viewer.birds_in_view()[..40].map(id => viewer.point_of(id))
  for point in points { expect viewer.color_at(point).r > 220 }
  expect points.count(point => viewer.color_at(point + vec2(9, 0)).r > 220) < 8
}

fn is_open_farmland(terrain: Terrain) -> Bool {
  greenery.farming(terrain) == 1 and greenery.woodiness(terrain) == 0
}

test "the sea is blue and the farmland is green, where the terrain has them" {
  set_time_limit(8m)
  viewer = open_sky(width: 1100)
  open = viewer.empty_points()
  sea = open.filter(point => viewer.terrain_at(point).ashore < -3)
  farms = open.filter(point => is_open_farmland(viewer.terrain_at(point)))
  expect sea.size > 10 and farms.size > 10
  for color in sea.map(point => viewer.color_at(point)) { expect color.b > color.g }
  for color in farms.map(point => viewer.color_at(point)) { expect color.g > color.b }
}

test "the birds cast shadows on the sea, away from the sun" {
  set_time_limit(8m)
  viewer = open_sky()
  day = Daylight(viewer.twin.time())

  // The ground is half as far again as the birds, so it has 4 pixels to the meter and not 6.
  shadows = viewer.birds_in_view()
    .map(
      id => (viewer.point_of(id) - vec2(320, 240)) / 1.5
        + vec2(320, 240)
        - day.toward_sun * day.shadow_length * 24
    )
    .filter(point => viewer.terrain_at(point).ashore < -8 and viewer.is_empty_at(point))[..20]
  darker =
    shadows.count(point => viewer.color_at(point).b < viewer.color_at(point + vec2(6, 0)).b - 2)
  expect darker >= 15
}

test "a browser with no GPU is told so" {
  expect open_tab("/").is_visible("This page needs WebGPU.")
}

test "the weather's first squall is drawn in blue over the land" {
  set_time_limit(8m)
  var viewer = open_sky(width: 1100)
  viewer.watch(12s)
  dry = viewer.empty_points().filter(point => viewer.terrain_at(point).ashore > 1)
  windy = dry.filter(point => viewer.wind_at(point) > 0.5)
  calm = dry.filter(point => viewer.wind_at(point) == 0 and viewer.terrain_at(point).height < 0.3)
  expect windy.size > 3 and calm.size > 10
  for color in windy.map(point => viewer.color_at(point)) { expect color.b > color.g + 5 }
  for color in calm.map(point => viewer.color_at(point)) { expect color.b < color.g + 5 }
}

test "a drag draws a headwind, and the birds that it tires turn from white to red" {
  set_time_limit(8m)
  var viewer = open_sky(width: 1100)
  (from, to, aside) = (vec2(900, 60), vec2(900, 400), vec2(700, 120))
  expect viewer.color_at(from.mix(to, 0.3)).b < 70
  viewer.blow(from, to)
  viewer.watch(250ms)
  expect viewer.color_at(from.mix(to, 0.3)).b > 90 and viewer.color_at(aside).b < 70

  viewer.watch(6s)
  (birds, strengths) = (viewer.birds_in_view(), viewer.twin.sky.flock.strengths)
  weakest =
    viewer.color_at(viewer.point_of(birds.min_by(id => strengths[id]) else panic("no birds")))
  freshest =
    viewer.color_at(viewer.point_of(birds.max_by(id => strengths[id]) else panic("no birds")))
  expect weakest.r > 220 and weakest.g < 110 and freshest.g > 235 and freshest.b > 200
}

test "the wheel zooms, and a shifted drag or an arrow pans without raising a wind" {
  set_time_limit(8m)
  var viewer = open_sky()
  viewer.pan(vec2(400, 100), vec2(250, 180))
  viewer.press("left")
  viewer.turn_wheel(-100.0)
  viewer.watch(2s)
  expect viewer.twin.camera.zoom > 1.1
  viewer.expect_birds_drawn()
}

test "up close, a wake shows behind the wingtip that a bird is riding, and not the other" {
  set_time_limit(8m)
  var viewer = open_sky()
  for _ in 0..2 { viewer.click("Zoom in") }
  viewer.watch(2s)
  var lit = 0, tried = 0
  for id in viewer.birds_in_view() {
    giver = viewer.twin.sky.flock.helpers[id] else continue
    side = (viewer.point_of(id).y - viewer.point_of(giver).y).sign()
    behind = vec2(-0.55, 0.78 * side) * viewer.twin.camera.pixels_per_meter()
    ridden = viewer.color_at(viewer.point_of(giver) + behind)
    idle = viewer.color_at(viewer.point_of(giver) + behind * vec2(1, -1))
    tried += 1
    if ridden.b > idle.b + 12 { lit += 1 }
  }

  expect tried >= 8 and lit * 3 > tried * 2
}

test "shirkers wear violet, are called to in green, and are refused in red" {
  set_time_limit(8m)
  var viewer = open_sky()
  for _ in 0..3 { viewer.click("Add shirkers") }
  viewer.watch(250ms)
  shirker = viewer.watch_for((bird, _) => bird.is_shirker)
  expect viewer.colors_round(shirker, 1.3).count(color => color.b > 160 and color.b > color.g + 40)
    >= 7

  caller = viewer.watch_for((bird, time) => bird.act == :asking and 0.2 < fract(time * 1.1) < 0.5)
  radius = 0.4 + 3.2 * fract(viewer.twin.time() * 1.1).sqrt()
  expect viewer.colors_round(caller, radius)
      .count(color => color.g > 150 and color.g > color.r + 40)
    >= 6

  refuser = viewer.watch_for((bird, _) => bird.act == :refusing and bird.act_left > 2)
  expect viewer.colors_round(refuser, 2).count(color => color.r > color.g + 5) >= 6
}

test "pausing holds the birds still until they fly on" {
  set_time_limit(8m)
  var viewer = open_sky()
  viewer.press("p")
  viewer.look_away(3s)
  viewer.click("Fly on")
  viewer.watch(1s)
  viewer.expect_birds_drawn()
}

test "the flight goes on from where it was when a lost GPU comes back" {
  set_time_limit(8m)
  var viewer = open_sky()
  viewer.press("p")
  viewer.tab.lose_gpu(missing_for: 1s)
  for _ in 0..12 { viewer.watch(250ms) }  // Every frame is drawn, while it goes and comes back.
  viewer.expect_birds_drawn()
}

test "the readout gives the census, and shirkers can be added until there are thirty" {
  set_time_limit(8m)
  var viewer = open_sky(width: 800, height: 520)
  expect viewer.tab.is_visible("2,400 ibises, sharing the work")
  expect viewer.tab.is_enabled("Add shirkers")
  for _ in 0..10 { viewer.click("Add shirkers") }
  viewer.watch(15s)
  expected = Census.of(viewer.twin.sky)
  expect expected.refusals > 0
  expect viewer.tab.texts(css(".census div")) == [
    "In a wake {expected.percent_in_wakes}%",
    "Longest {expected.longest_line}",
    "Shirkers 30",
    "Refusals {expected.refusals}",
    "Cleared 0",
  ]
  expect viewer.tab.is_disabled("Add shirkers")
  heights = viewer.tab.bounding_boxes(css(".strengths div span")).map(bar => bar.height)
  expect heights.find_where(height => height == heights.max())
    == expected.bands.find_where(count => count == expected.bands.max())
}

test "tapping a bird follows it, and its card gives its tallies" {
  set_time_limit(8m)
  var viewer = open_sky(width: 900, height: 600)
  id = viewer.twin.sky.nearest_bird(vec2(5, 5), bird => bird.is_free() and bird.leader is not none)
    else panic("no birds")
  viewer.tap_bird(id)
  viewer.watch(8s)
  viewer.expect_birds_drawn()
  expect viewer.colors_round(id, 1.1).count(color => color.r > 150 and color.b > 150) >= 8

  bird = Portrait.of(viewer.twin.sky, id)
  expect viewer.tab.texts(css(".portrait h2, .doing")) == [bird.name, bird.doing]
  expect viewer.tab.texts(css(".vitals")) == [
    "{bird.percent_strength}% strength. Refuses anyone who owes it over {bird.limit_seconds} s.",
  ]
  expect bird.companions.any(row => row.given != row.received)
  expect viewer.tab.texts(css(".tallies tbody tr"))
    == bird.companions.map(row => "{row.name} {row.given} s {row.received} s")

  expect not viewer.tab.overflows_horizontally(css(".tallies"))

  viewer.click_companion(bird.companions[0])
  viewer.click("Make it shirk")
  viewer.watch(250ms)
  expect viewer.tab.texts(css(".portrait h2, .badge")) == [bird.companions[0].name, "shirker"]

  viewer.press("escape")
  viewer.watch(250ms)
  expect viewer.tab.count(css(".portrait")) == 0
  viewer.click("Follow a shirker")
  viewer.watch(250ms)
  expect viewer.tab.is_visible("Make it play fair")
}

test "up close, a click on a bird's wing follows it, and one on open sea closes the card" {
  set_time_limit(8m)
  var viewer = open_paused()
  for key in ["b", "i", "i"] { viewer.press(key) }
  viewer.watch(4s)
  (wing, sea) = (vec2(737, 287), vec2(300, 400))
  expect viewer.color_at(wing).r > 200 and viewer.color_at(sea).r < 100

  viewer.tap(wing)
  viewer.look_away(250ms)
  expect viewer.tab.texts(css(".portrait h2")) == ["Marysa"]
  viewer.tap(sea)
  viewer.look_away(250ms)
  expect viewer.tab.count(css(".portrait")) == 0
}

test "on a phone the controls fit, the hints lead on, and the guide opens and closes" {
  set_time_limit(8m)
  tab = open_sky(width: 360, height: 640).tab
  bar = tab.bounding_box(css(".toolbar"))
  expect bar.x >= 0.0 and bar.x + bar.width <= 360.0
  expect tab.texts(css(".hint")) == ["Drag across the sky to draw a headwind."]
  tab.click("Raise a headwind")
  expect tab.texts(css(".hint")) == ["Tap a bird to see its tallies."]

  tab.click("About this world")
  expect tab.is_visible("Somebody has to go first")
  expect tab.has_text(css(".guide"), "Follow a shirker")
  tab.click("Back to the sky")
  expect not tab.is_visible("Somebody has to go first")
}

test "a pinch zooms, and draws no wind" {
  set_time_limit(8m)
  var viewer = open_sky()
  viewer.pinch(vec2(300, 240), vec2(400, 240), vec2(450, 240))
  viewer.watch(250ms)
  viewer.expect_birds_drawn()
  expect viewer.tab.is_visible("Drag across the sky to draw a headwind.")
}

// The flight is paused on a new shirker. A pan lets go of it, so its card tells of any pan.
fn open_following() -> Viewer {
  var viewer = open_paused(900, 600)
  for key in ["s", "f"] { viewer.press(key) }
  viewer.look_away(250ms)
  expect viewer.tab.count(css(".portrait")) == 1
  viewer
}

fn is_following(tab: BrowserTab) -> Bool {
  wait(250ms)
  tab.count(css(".portrait")) == 1
}

test "the arrow keys pan whichever button has the focus, except in the tallies, which scroll" {
  set_time_limit(8m)
  tab = open_following().tab
  buttons = List.filled_by(
    tab.count(css(".toolbar button")),
    k => ".toolbar :nth-child({k + 1} of button)",
  ) + [".portrait header button", ".portrait footer :first-child"]
  for k, button in buttons {
    tab.focus(css(button))
    tab.press(["left", "up", "right", "down"][k % 4])
    expect not is_following(tab)
    tab.press("f")
    expect is_following(tab)
  }

  tab.focus(css(".tallies button", text: tab.texts(css(".tallies tbody button"))[0]))
  for arrow in ["left", "up", "right", "down"] { tab.press(arrow) }
  expect is_following(tab)
}

// Two fingers start at these points, and take turns to move, in ten steps, as real ones do.
fn slide_fingers(tab: BrowserTab, starts: [Vec2], moves: [Vec2]) {
  for k, at in starts {
    tab.finger_down(css("canvas"), F64(at.x), F64(at.y), finger: k + 1)
  }

  for step in 1..=10 {
    for k, start in starts {
      at = start + moves[k] * (F32(step) / 10)
      tab.finger_move(css("canvas"), F64(at.x), F64(at.y), finger: k + 1)
    }
  }

  tab.finger_up(finger: 2)
  tab.finger_up()
}

test "two fingers that travel together let go of a bird, and ones that pinch keep it" {
  set_time_limit(8m)
  tab = open_following().tab
  (right, down) = (vec2(70, 0), vec2(0, 70))
  for (first, second, is_pan) in [
    (right, right, true),
    (-down, -down, true),
    (down - right, down * 0.8 - right * 1.2, true),
    (-right, right, false),
    (right * 0.5, right * -0.5, false),
    (Vec2.zero(), right * 2, false),
    (right, Vec2.zero(), false),
    (down * 0.2 - right, down * 0.2 + right * 0.6, false),
  ] {
    slide_fingers(tab, [vec2(250, 350), vec2(370, 350)], [first, second])
    expect is_following(tab) == not is_pan
    if is_pan { tab.press("f") }
    expect is_following(tab)
  }
}

test "the hint to tap a bird stays until a bird has been followed, and no longer" {
  set_time_limit(8m)
  var viewer = open_paused(900, 600)
  for key in ["w", "f"] { viewer.press(key) }
  viewer.look_away(250ms)
  expect viewer.tab.texts(css(".portrait, .hint")) == ["Tap a bird to see its tallies."]

  gap = viewer.empty_points().first_where(
    point => point.x > 320
      and viewer.twin.sky.birds.all(
        bird => (bird.at - viewer.twin.camera.place_under(point)).length() > 9
      )
  ) else panic("no empty sky")
  viewer.tap(gap)
  viewer.look_away(250ms)
  expect viewer.tab.texts(css(".portrait, .hint")) == ["Tap a bird to see its tallies."]

  tab = viewer.tab
  for key in ["s", "f"] { tab.press(key) }
  expect is_following(tab)
  tab.press("escape")
  expect not is_following(tab) and tab.count(css(".hint")) == 0
}

test "the keys alone can pick a fair bird, read its tallies and make it shirk" {
  set_time_limit(8m)
  viewer = open_paused(900, 600)
  panned_to = viewer.twin.camera.place_under(vec2(450 - 80, 300))
  nearest = viewer.twin.sky.nearest_bird(panned_to, _ => true) else panic("no birds")

  tab = viewer.tab
  for key in ["left", "b"] { tab.press(key) }
  expect is_following(tab) and tab.texts(css(".portrait h2, .badge")) == [portrait.name_of(nearest)]
  tab.press_in("Make it shirk", "enter")
  wait(250ms)
  expect tab.texts(css(".portrait h2, .badge")) == [portrait.name_of(nearest), "shirker"]
}

// The flight is paused on a shirker that has just been refused.
fn open_grudge() -> Viewer {
  var viewer = open_sky(width: 320, height: 568)
  for key in ["s", "f"] { viewer.press(key) }
  viewer.watch_until(now => now.twin.sky.reputations.has_bad_name(now.followed()))
  viewer.press("p")
  expect viewer.tab.count(css(".grudge")) > 0
  viewer
}

fn holds(outer: BoundingBox, inner: BoundingBox) -> Bool {
  outer.x <= inner.x
    and inner.x + inner.width <= outer.x + outer.width
    and outer.y <= inner.y
    and inner.y + inner.height <= outer.y + outer.height
}

test "a window of 320 by 568 shows all seven buttons, and the whole of a grudge's tally" {
  set_time_limit(8m)
  tab = open_grudge().tab
  window = BoundingBox { x: 0.0, y: 0.0, width: 320.0, height: 568.0 }
  expect tab.bounding_boxes(css(".toolbar button")).count(button => holds(window, button)) == 7

  for mark in ["won’t lead it", "refused"] {
    expect tab.texts(css(".grudge"))[0] == mark
    cells = tab.bounding_boxes(css(".tallies tbody td"))[..3]
    expect cells.all(cell => holds(tab.bounding_box(css(".tallies")), cell))
    expect not tab.overflows_horizontally(css(".tallies, .tallies td"))
    tab.click(tab.texts(css(".tallies tbody button"))[0])
    wait(250ms)
  }
}

// How many pixels of the tallies have been scrolled out of sight.
fn scroll_of(tab: BrowserTab) -> F64 {
  tab.bounding_box(css(".tallies")).y - tab.bounding_box(css(".tallies table")).y
}

fn scroll_to_end(edit viewer: Viewer) {
  viewer.tab.scroll_by(css(".tallies"), 0.0, 2000.0)
  viewer.look_away(250ms)
  expect scroll_of(viewer.tab) > 10.0
}

// The flight is paused on a shirker whose tallies have been scrolled to the end.
fn open_scrolled() -> Viewer {
  var viewer = open_sky(width: 320, height: 568)
  for _ in 0..10 { viewer.press("s") }
  viewer.look_away(59s)
  viewer.press("p")
  viewer.press("f")
  viewer.look_away(2s)
  scroll_to_end(edit viewer)
  viewer
}

fn expect_first_tally_on_top(tab: BrowserTab) {
  (heading, row) =
    (tab.bounding_boxes(css(".tallies th"))[0], tab.bounding_boxes(css(".tallies td"))[0])
  expect (row.y - heading.y - heading.height).abs() < 1.0
  expect holds(tab.bounding_box(css(".tallies")), row)
}

test "the next shirker's tallies start at the top" {
  set_time_limit(8m)
  tab = open_scrolled().tab
  tab.press("f")
  wait(250ms)
  expect_first_tally_on_top(tab)
}

test "tallies start at the top whichever way the bird changes, and keep the focus" {
  set_time_limit(8m)
  var viewer = open_scrolled()
  for way in ["name", "tap", "b", "f", "name", "f", "tap"] {
    was = viewer.followed()
    viewer.tab.focus(css(".tallies"))
    match way {
      "name" => {
        companion = Portrait.of(viewer.twin.sky, was).companions.last() else panic("no tallies")
        viewer.click_companion(companion)
      }
      "tap" => {
        id = viewer.birds_in_view().first_where(id => id != was and viewer.point_of(id).y < 220)
          else panic("no other bird")
        viewer.tap_bird(id)
      }
      else => viewer.press(way)
    }

    viewer.look_away(2s)
    bird = viewer.followed()
    expect bird != was and viewer.tab.texts(css(".portrait h2")) == [portrait.name_of(bird)]
    expect_first_tally_on_top(viewer.tab)
    expect way.size > 1 or viewer.tab.is_focused(css(".tallies"))
    scroll_to_end(edit viewer)
  }
}

test "a bird's tallies keep their scroll while their figures and their order change" {
  set_time_limit(8m)
  tab = open_scrolled().tab
  first = tab.texts(css(".tallies tbody button"))
  tab.press("p")
  wait(1s)
  expect scroll_of(tab) > 20.0

  tab.scroll_by(css(".tallies"), 0.0, 40.0 - scroll_of(tab))
  for _ in 0..60 {
    wait(1s)
    expect scroll_of(tab) >= 40.0
  }

  expect tab.texts(css(".tallies tbody button")) != first
}

test "the outermost bird can be dragged to the middle, is drawn there, and can be tapped" {
  set_time_limit(8m)
  var viewer = open_sky()
  id = viewer.twin.sky.ids().max_by(id => viewer.twin.sky.birds[id].at.x) else panic("no birds")
  middle = vec2(320, 240)
  viewer.pan_to_bird(id)
  viewer.watch(2s)
  point = viewer.point_of(id)
  expect (point - middle).length() < 40 and viewer.color_at(point).r > 200
  viewer.tap_bird(id)
  viewer.watch(250ms)
  expect viewer.tab.texts(css(".portrait h2")) == [portrait.name_of(id)]
}

fn blues_round(viewer: Viewer, id: BirdId) -> Int {
  viewer.colors_round(id, 2).count(color => color.b > color.g + 15)
}

test "after 150 s of drags toward the back, a drag across the hindmost bird shows wind over it" {
  set_time_limit(32m)
  var viewer = open_sky(width: 1280, height: 800)
  for _ in 0..2 { viewer.press("o") }
  for _ in 0..30 {
    viewer.look_away(5s)
    for y in [400, 300, 500] { viewer.blow(vec2(640, F32(y)), vec2(10, F32(y))) }
  }

  id = viewer.twin.sky.ids().min_by(id => viewer.twin.sky.birds[id].at.x) else panic("no birds")
  viewer.pan_to_bird(id)
  viewer.press("b")
  viewer.watch(2s)
  expect viewer.tab.texts(css(".portrait h2")) == [portrait.name_of(id)]
  expect blues_round(viewer, id) <= 3

  viewer.blow(viewer.point_of(id) - vec2(0, 100), viewer.point_of(id) + vec2(0, 100))
  viewer.watch(250ms)
  expect viewer.twin.sky.birds[id].headwind > 0.9 and blues_round(viewer, id) >= 9
}

fn mark_point(viewer: Viewer, id: BirdId) -> Vec2 {
  viewer.point_of(id) - vec2(0, viewer.twin.camera.pixels_per_meter() + 3.6)
}

fn is_marked(viewer: Viewer, id: BirdId) -> Bool {
  color = viewer.color_at(mark_point(viewer, id))
  color.r < 110 and color.g > 200 and color.b > 220
}

// The birds in view whose marks would be in view too, and wouldn't be under another bird.
fn birds_with_room(viewer: Viewer) -> List<BirdId> {
  birds = viewer.birds_in_view()
  (points, reach) = (birds.map(id => viewer.point_of(id)), viewer.twin.camera.pixels_per_meter())
  birds.filter(id => {
    mark = mark_point(viewer, id)
    mark.y > 3 and points.all(point => (point - mark).length() > reach + 1)
  })
}

test "at every zoom, just those who have heard of the followed bird are marked, until it's let go" {
  set_time_limit(8m)
  var viewer = open_sky(width: 568, height: 320)
  for button in ["Add shirkers", "Follow a shirker"] { viewer.click(button) }
  shirker = viewer.followed()
  viewer.watch_until(now => now.twin.sky.reputations.hearers(shirker).size > 20)
  for key in ["", "i", "oo", "oooo"] {
    for press in key.chars { viewer.press("{press}") }
    viewer.watch(if key == "oooo" { 2s } else { 500ms })
    hearers = viewer.twin.sky.reputations.hearers(shirker)
    expect viewer.tab.texts(css(".bad-name")) == ["{hearers.size} have heard"]
    birds = birds_with_room(viewer)
    marked = birds.filter(id => hearers.has(id))
    expect not marked.is_empty()
    for id in marked[..min(marked.size, 12)] {
      expect is_marked(viewer, id) and viewer.color_at(viewer.point_of(id)).r > 150
    }

    unmarked = birds.filter(
      id => hearers.all(other => (viewer.point_of(other) - viewer.point_of(id)).length() > 9)
    )

    expect not unmarked[..min(unmarked.size, 12)].any(id => is_marked(viewer, id))
    expect key != "oooo" or (unmarked.size > 12 and viewer.twin.camera.zoom < 0.36)
  }

  viewer.click("Stop following")
  viewer.watch(250ms)
  hearers = birds_with_room(viewer).filter(id => viewer.twin.sky.reputations.has_heard(id, shirker))
  expect not hearers[..12].any(id => is_marked(viewer, id))
}

// The flight is paused on a refused shirker that now plays fair, and is a second into its amends.
fn open_amends() -> Viewer {
  var viewer = open_grudge()
  for button in ["Make it play fair", "Fly on"] { viewer.click(button) }
  viewer.watch_until(now => now.twin.sky.reputations.counted(now.followed()) >= 20)
  viewer.press("p")
  viewer
}

fn yellows_round(viewer: Viewer, id: BirdId) -> Int {
  viewer.colors_round(id, 1.4).count(color => color.r > 190 and color.g > 170 and color.b < 120)
}

test "a bird that owes amends wears yellow and shows its count, until its name is cleared" {
  set_time_limit(8m)
  var viewer = open_amends()
  bird = viewer.followed()
  count = (F64(viewer.twin.sky.reputations.counted(bird)) / 20.0).to_fixed(2)
  expect viewer.tab.texts(css(".counted, .key .owing")) == ["owes a turn", "{count} of 10 s"]
  expect yellows_round(viewer, bird) >= 7 and viewer.tab.texts(css(".census div")).has("Cleared 0")

  viewer.press("p")
  viewer.watch_until(now => not now.twin.sky.reputations.has_bad_name(bird))
  expect viewer.tab.count(css(".bad-name")) == 0
  expect yellows_round(viewer, bird) <= 1 and viewer.tab.texts(css(".census div")).has("Cleared 1")
}

fn overlap(a: BoundingBox, b: BoundingBox) -> Bool {
  a.x < b.x + b.width and b.x < a.x + a.width and a.y < b.y + b.height and b.y < a.y + a.height
}

// The flight must be paused. `figures` selects what the card should show, besides its usual parts.
fn expect_all_in_view(take viewer: Viewer, figures: [Str]) {
  for (width, height) in [
    (320, 568), (568, 320), (320, 480), (480, 320), (330, 480), (344, 882), (360, 640),
    (390, 844), (667, 375), (700, 500), (700, 501), (701, 400), (701, 501), (1280, 800),
  ] {
    viewer.resize(width, height)
    viewer.look_away(2s)

    // The bird's box takes in its ring.
    (tab, point) = (viewer.tab, viewer.point_of(viewer.followed()))
    reach = F64(viewer.twin.camera.pixels_per_meter()) * 1.4
    ring = BoundingBox {
      x: F64(point.x) - reach,
      y: F64(point.y) - reach,
      width: reach * 2.0,
      height: reach * 2.0,
    }

    window = BoundingBox { x: 0.0, y: 0.0, width: F64(width), height: F64(height) }
    boxes = tab.bounding_boxes(css(".panel")) + [ring]
    for k, box in boxes {
      expect holds(window, box) and not boxes[..k].any(other => overlap(box, other))
    }

    buttons = tab.bounding_boxes(css(".toolbar button, footer button, header button"))
    expect buttons.all(button => holds(window, button))
    for (panel, parts, count) in [
      (".readout", ".census div, .key li", 10),
      (".portrait", ".tallies, .portrait :is(header, footer) button", 4),
      (".portrait", figures.join(", "), figures.size),
    ] {
      outer = tab.bounding_box(css(panel))
      expect tab.bounding_boxes(css(parts)).count(part => holds(outer, part)) == count
    }

    // The census only wraps when it's squeezed beside the card, in under 568 px.
    tops = tab.bounding_boxes(css(".census dd")).map(figure => figure.y)
    expect width == 480 or tops == List.filled(5, tops[0])

    // There's room for the headings and at least one whole tally.
    first_row = tab.bounding_boxes(css(".tallies tbody td"))[..3]
    expect first_row.all(cell => holds(tab.bounding_box(css(".tallies")), cell))
    expect not tab.overflows_horizontally(
      css(".panel, .tallies, .tallies :is(th, td), footer button")
    )
  }
}

test "from 320 px up, a refused shirker, the census, its bad name and a tally all show at once" {
  set_time_limit(8m)
  expect_all_in_view(open_grudge(), [".heard"])
}

test "at 320 px the guide fits, and explains grudges, bad names and rests" {
  set_time_limit(8m)
  tab = open_paused(320, 568).tab
  tab.click("About this world")
  expect tab.has_text(css(".guide"), "until the whole debt is repaid")
  expect tab.has_text(css(".guide"), "a bad name") and tab.has_text(css(".guide"), "owes a turn")
  for words in ["“Let it rest” spares", "R does nothing", "Let the followed bird rest"] {
    expect tab.has_text(css(".guide"), words)
  }

  expect not tab.overflows_horizontally(css(".guide"))
}

test "from 320 px up, the bird, the census, the key, its name and a tally all show at once" {
  set_time_limit(8m)
  expect_all_in_view(open_amends(), [".heard", ".counted"])
}

// The flight is paused on a bird that's behind another, and has just been given a rest.
fn open_rest(width: Int = 900, height: Int = 600) -> Viewer {
  var viewer = open_paused(width, height)

  // R comes first, to see that it does nothing while no bird is followed.
  for key in ["r", "b"] { viewer.press(key) }
  viewer.look_away(250ms)
  expect viewer.tab.count(css(".portrait")) == 1 and viewer.tab.count(css(".resting")) == 0
  viewer.click("Let it rest")
  viewer.look_away(250ms)
  viewer
}

test "a card counts a rest down, R starts it afresh, and shirking ends it" {
  set_time_limit(8m)
  tab = open_rest().tab
  wait(3s)
  expect tab.texts(css(".resting")) == ["Resting, 10.00 s left"]
  tab.press("p")
  wait(2500ms)
  tab.press("p")
  expect tab.texts(css(".resting")) == ["Resting, 7.50 s left"]
  tab.press("r")
  wait(250ms)
  expect tab.texts(css(".resting")) == ["Resting, 10.00 s left"] and tab.is_enabled("Let it rest")

  tab.click("Make it shirk")
  tab.press("r")
  wait(250ms)
  expect tab.count(css(".resting")) == 0 and tab.is_disabled("Let it rest")
  tab.click("Make it play fair")
  wait(250ms)
  expect tab.count(css(".resting")) == 0 and tab.is_enabled("Let it rest")
}

test "while a bird hangs back its rest is over, its button is disabled and R does nothing" {
  set_time_limit(24m)
  tab = open_rest().tab
  tab.set_frame_rate(20)
  tab.press("p")

  // It only hangs back for one moment, so R is pressed in each.
  for _ in 0..1200 {
    wait(50ms)
    tab.press("r")
    if tab.has_text(css(".doing"), "Hanging back") { break }
  }

  expect tab.has_text(css(".doing"), "Hanging back")
  expect tab.count(css(".resting")) == 0 and tab.is_disabled("Let it rest")
  wait(500ms)
  expect tab.texts(css(".resting, .doing")) == ["Moving up to take a turn."]
}

test "the keys still work once the rest's button has been disabled under the focus" {
  set_time_limit(8m)
  tab = open_rest().tab
  expect tab.is_focused("Let it rest")
  for key in ["s", "f"] { tab.press(key) }
  expect is_following(tab) and tab.is_disabled("Let it rest")
  tab.press("escape")
  expect not is_following(tab)
}

test "from 320 px up, a resting bird, the census, its time, a tally and both buttons all show" {
  set_time_limit(8m)
  expect_all_in_view(open_rest(320, 568), [".resting"])
}

// The flight is paused after a second.
fn open_paused(width: Int = 1280, height: Int = 800) -> Viewer {
  var viewer = open_sky(width, height)
  viewer.press("p")
  viewer
}

test "a bird that's made to shirk reaches for a wake, gets a bad name, and word of it spreads" {
  set_time_limit(8m)
  tab = open_paused().tab
  tab.press("b")
  expect is_following(tab) and tab.texts(css(".portrait h2")) == ["Orino"]
  tab.click("Make it shirk")
  tab.click("Fly on")
  wait(3s)
  expect tab.texts(css(".doing, .heard")) == ["Reaching for Beleira’s wake."]
  wait(22s)
  expect tab.texts(css(".heard")) == ["1 has heard"]
  wait(1s)
  expect tab.texts(css(".heard")) == ["11 have heard"]
}

test "W raises a gale across the view, and S adds three shirkers to follow" {
  set_time_limit(8m)
  var viewer = open_paused()
  (stroke, middle) = ([vec2(896, 120), vec2(845, 400), vec2(794, 680)], vec2(640, 400))
  expect viewer.tab.is_disabled("Follow a shirker")
  calm = viewer.color_at(middle)
  for color in stroke.map(point => viewer.color_at(point)) { expect color.b < color.g + 5 }

  viewer.press("w")
  viewer.watch(250ms)
  expect stroke.all(point => viewer.wind_at(point) == 1) and viewer.wind_at(middle) == 0
  for color in stroke.map(point => viewer.color_at(point)) { expect color.b > color.g + 20 }
  expect viewer.color_at(middle) == calm

  viewer.press("s")
  viewer.look_away(250ms)
  expect viewer.tab.texts(css(".census div")).has("Shirkers 3")
  expect viewer.tab.is_enabled("Follow a shirker")
  expect viewer.tab.texts(css(".hint")) == ["Tap a shirker to see who remembers it."]
}

test "at 30 shirkers no bird can be made to shirk, and turning one fair makes room for just one" {
  set_time_limit(8m)
  tab = open_paused().tab
  for _ in 0..10 { tab.press("s") }
  tab.press("b")
  expect is_following(tab) and tab.texts(css(".portrait h2, .badge")) == ["Orino"]
  expect tab.is_disabled("Make it shirk")

  tab.press("f")
  wait(250ms)
  tab.click("Make it play fair")
  wait(250ms)
  expect tab.texts(css(".census div")).has("Shirkers 29")
  expect tab.is_enabled("Make it shirk") and tab.is_enabled("Add shirkers")

  tab.press("s")
  wait(250ms)
  expect tab.texts(css(".census div")).has("Shirkers 30")
}

test "a minute in a hidden tab takes next to nothing off a rest" {
  set_time_limit(8m)
  tab = open_paused().tab
  for key in ["b", "r", "p"] { tab.press(key) }
  wait(1s)
  expect tab.texts(css(".portrait h2, .resting")) == ["Orino", "Resting, 9.00 s left"]
  tab.hide()
  wait(1m)
  tab.show()
  wait(250ms)
  expect tab.texts(css(".resting")) == ["Resting, 8.50 s left"]
  wait(1s)
  expect tab.texts(css(".resting")) == ["Resting, 7.50 s left"]
}
