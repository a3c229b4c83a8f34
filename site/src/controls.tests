// What the pointer, the fingers and the keys do.
import test_tabs { BrowserTab, css, wait }
import ./openings { open_following, open_paused, open_rest }
import ./portrait
import ./viewing { is_following, open_sky }

with test_tabs

// ## The pointer

test "the wheel zooms, and a shifted drag or an arrow pans without raising a wind" {
  set_time_limit(8m)
  var viewer = open_sky()
  viewer.pan(vec2(400, 100), vec2(250, 180))
  viewer.press("left")
  viewer.turn_wheel(-100.0)
  viewer.watch(2s)
  expect viewer.twin.camera.zoom > 1.1
  viewer.expect_birds_drawn()
}

test "the outermost bird can be dragged to the middle, is drawn there, and can be tapped" {
  set_time_limit(8m)
  var viewer = open_sky()
  id = viewer.twin.sky.ids().max_by(id => viewer.twin.sky.birds[id].at.x) else panic("no birds")
  middle = vec2(320, 240)
  viewer.pan_to_bird(id)
  viewer.watch(2s)
  point = viewer.point_of(id)
  expect (point - middle).length() < 40 and viewer.color_at(point).r > 200
  viewer.tap_bird(id)
  viewer.watch(250ms)
  expect viewer.tab.texts(css(".portrait h2")) == [portrait.name_of(id)]
}

test "up close, a click on a bird's wing follows it, and one on open sea closes the card" {
  set_time_limit(8m)
  var viewer = open_paused()
  for key in ["b", "i", "i"] { viewer.press(key) }
  viewer.watch(4s)
  (wing, sea) = (vec2(737, 287), vec2(300, 400))
  expect viewer.color_at(wing).r > 200 and viewer.color_at(sea).r < 100

  viewer.tap(wing)
  viewer.look_away(250ms)
  expect viewer.tab.texts(css(".portrait h2")) == ["Marysa"]
  viewer.tap(sea)
  viewer.look_away(250ms)
  expect viewer.tab.count(css(".portrait")) == 0
}

// ## Fingers

// Two fingers start at these points, and take turns to move, in ten steps, as real ones do.
fn slide_fingers(tab: BrowserTab, starts: [Vec2], moves: [Vec2]) {
  for k, at in starts {
    tab.finger_down(css("canvas"), F64(at.x), F64(at.y), finger: k + 1)
  }

  for step in 1..=10 {
    for k, start in starts {
      at = start + moves[k] * (F32(step) / 10)
      tab.finger_move(css("canvas"), F64(at.x), F64(at.y), finger: k + 1)
    }
  }

  tab.finger_up(finger: 2)
  tab.finger_up()
}

test "a pinch zooms, and draws no wind" {
  set_time_limit(8m)
  var viewer = open_sky()
  viewer.pinch(vec2(300, 240), vec2(400, 240), vec2(450, 240))
  viewer.watch(250ms)
  viewer.expect_birds_drawn()
  expect viewer.tab.is_visible("Drag across the sky to draw a headwind.")
}

test "two fingers that travel together let go of a bird, and ones that pinch keep it" {
  set_time_limit(8m)
  tab = open_following().tab
  (right, down) = (vec2(70, 0), vec2(0, 70))
  for (first, second, is_pan) in [
    (right, right, true),
    (-down, -down, true),
    (down - right, down * 0.8 - right * 1.2, true),
    (-right, right, false),
    (right * 0.5, right * -0.5, false),
    (Vec2.zero(), right * 2, false),
    (right, Vec2.zero(), false),
    (down * 0.2 - right, down * 0.2 + right * 0.6, false),
  ] {
    slide_fingers(tab, [vec2(250, 350), vec2(370, 350)], [first, second])
    expect is_following(tab) == not is_pan
    if is_pan { tab.press("f") }
    expect is_following(tab)
  }
}

// ## Keys

test "W raises a gale across the view, and S adds three shirkers to follow" {
  set_time_limit(8m)
  var viewer = open_paused()
  (stroke, middle) = ([vec2(896, 120), vec2(845, 400), vec2(794, 680)], vec2(640, 400))
  expect viewer.tab.is_disabled("Follow a shirker")
  calm = viewer.color_at(middle)
  for color in stroke.map(point => viewer.color_at(point)) { expect color.b < color.g + 5 }

  viewer.press("w")
  viewer.watch(250ms)
  expect stroke.all(point => viewer.wind_at(point) == 1) and viewer.wind_at(middle) == 0
  for color in stroke.map(point => viewer.color_at(point)) { expect color.b > color.g + 20 }
  expect viewer.color_at(middle) == calm

  viewer.press("s")
  viewer.look_away(250ms)
  expect viewer.tab.texts(css(".census div")).has("Shirkers 3")
  expect viewer.tab.is_enabled("Follow a shirker")
  expect viewer.tab.texts(css(".hint")) == ["Tap a shirker to see who remembers it."]
}

test "the arrow keys pan whichever button has the focus, except in the tallies, which scroll" {
  set_time_limit(8m)
  tab = open_following().tab
  buttons = List.filled_by(
    tab.count(css(".toolbar button")),
    k => ".toolbar :nth-child({k + 1} of button)",
  ) + [".portrait header button", ".portrait footer :first-child"]
  for k, button in buttons {
    tab.focus(css(button))
    tab.press(["left", "up", "right", "down"][k % 4])
    expect not is_following(tab)
    tab.press("f")
    expect is_following(tab)
  }

  tab.focus(css(".tallies button", text: tab.texts(css(".tallies tbody button"))[0]))
  for arrow in ["left", "up", "right", "down"] { tab.press(arrow) }
  expect is_following(tab)
}

test "the keys alone can pick a fair bird, read its tallies and make it shirk" {
  set_time_limit(8m)
  viewer = open_paused(900, 600)
  panned_to = viewer.twin.camera.place_under(vec2(450 - 80, 300))
  nearest = viewer.twin.sky.nearest_bird(panned_to, _ => true) else panic("no birds")

  tab = viewer.tab
  for key in ["left", "b"] { tab.press(key) }
  expect is_following(tab) and tab.texts(css(".portrait h2, .badge")) == [portrait.name_of(nearest)]
  tab.press_in("Make it shirk", "enter")
  wait(250ms)
  expect tab.texts(css(".portrait h2, .badge")) == [portrait.name_of(nearest), "shirker"]
}

test "the keys still work once the rest's button has been disabled under the focus" {
  set_time_limit(8m)
  tab = open_rest().tab
  expect tab.is_focused("Let it rest")
  for key in ["s", "f"] { tab.press(key) }
  expect is_following(tab) and tab.is_disabled("Let it rest")
  tab.press("escape")
  expect not is_following(tab)
}
