// What the followed bird's card says, and what its buttons do.
import shading { vec2 }
import test_tabs { BrowserTab, css, wait }
import ./openings { open_paused, open_rest, open_scrolled }
import ./viewing { holds, is_following, open_sky, scroll_of }

with test_tabs

// ## Tallies and shirking

test "tapping a bird follows it, and its card gives its tallies" {
  set_time_limit(8m)
  var viewer = open_sky(width: 900, height: 600)
  id = viewer.twin.sky.nearest_bird(vec2(5, 5), bird => bird.is_free() and bird.leader is not none)
    else panic("no birds")
  viewer.tap_bird(id)
  viewer.watch(8s)
  viewer.expect_birds_drawn()
  expect viewer.colors_round(id, 1.1).count(color => color.r > 150 and color.b > 150) >= 8

  bird = Portrait.of(viewer.twin.sky, id)
  expect viewer.tab.texts(css(".portrait h2, .doing")) == [bird.name, bird.doing]
  expect viewer.tab.texts(css(".vitals")) == [
    "{bird.percent_strength}% strength. Refuses anyone who owes it over {bird.limit_seconds} s.",
  ]
  expect bird.companions.any(row => row.given != row.received)
  expect viewer.tab.texts(css(".tallies tbody tr"))
    == bird.companions.map(row => "{row.name} {row.given} s {row.received} s")

  expect not viewer.tab.overflows_horizontally(css(".tallies"))

  viewer.click_companion(bird.companions[0])
  viewer.click("Make it shirk")
  viewer.watch(250ms)
  expect viewer.tab.texts(css(".portrait h2, .badge")) == [bird.companions[0].name, "shirker"]

  viewer.press("escape")
  viewer.watch(250ms)
  expect viewer.tab.count(css(".portrait")) == 0
  viewer.click("Follow a shirker")
  viewer.watch(250ms)
  expect viewer.tab.is_visible("Make it play fair")
}

test "a bird that's made to shirk reaches for a wake, gets a bad name, and word of it spreads" {
  set_time_limit(8m)
  tab = open_paused().tab
  tab.press("b")
  expect is_following(tab) and tab.texts(css(".portrait h2")) == ["Orino"]
  tab.click("Make it shirk")
  tab.click("Fly on")
  wait(3s)
  expect tab.texts(css(".doing, .heard")) == ["Reaching for Beleira’s wake."]
  wait(22s)
  expect tab.texts(css(".heard")) == ["1 has heard"]
  wait(1s)
  expect tab.texts(css(".heard")) == ["11 have heard"]
}

test "at 30 shirkers no bird can be made to shirk, and turning one fair makes room for just one" {
  set_time_limit(8m)
  tab = open_paused().tab
  for _ in 0..10 { tab.press("s") }
  tab.press("b")
  expect is_following(tab) and tab.texts(css(".portrait h2, .badge")) == ["Orino"]
  expect tab.is_disabled("Make it shirk")

  tab.press("f")
  wait(250ms)
  tab.click("Make it play fair")
  wait(250ms)
  expect tab.texts(css(".census div")).has("Shirkers 29")
  expect tab.is_enabled("Make it shirk") and tab.is_enabled("Add shirkers")

  tab.press("s")
  wait(250ms)
  expect tab.texts(css(".census div")).has("Shirkers 30")
}

// ## Rests

test "a card counts a rest down, R starts it afresh, and shirking ends it" {
  set_time_limit(8m)
  tab = open_rest().tab
  wait(3s)
  expect tab.texts(css(".resting")) == ["Resting, 10.00 s left"]
  tab.press("p")
  wait(2500ms)
  tab.press("p")
  expect tab.texts(css(".resting")) == ["Resting, 7.50 s left"]
  tab.press("r")
  wait(250ms)
  expect tab.texts(css(".resting")) == ["Resting, 10.00 s left"] and tab.is_enabled("Let it rest")

  tab.click("Make it shirk")
  tab.press("r")
  wait(250ms)
  expect tab.count(css(".resting")) == 0 and tab.is_disabled("Let it rest")
  tab.click("Make it play fair")
  wait(250ms)
  expect tab.count(css(".resting")) == 0 and tab.is_enabled("Let it rest")
}

test "while a bird hangs back its rest is over, its button is disabled and R does nothing" {
  set_time_limit(24m)
  tab = open_rest().tab
  tab.set_frame_rate(20)
  tab.press("p")

  // It only hangs back for one moment, so R is pressed in each.
  for _ in 0..1200 {
    wait(50ms)
    tab.press("r")
    if tab.has_text(css(".doing"), "Hanging back") { break }
  }

  expect tab.has_text(css(".doing"), "Hanging back")
  expect tab.count(css(".resting")) == 0 and tab.is_disabled("Let it rest")
  wait(500ms)
  expect tab.texts(css(".resting, .doing")) == ["Moving up to take a turn."]
}

// ## Scrolling

fn expect_first_tally_on_top(tab: BrowserTab) {
  (heading, row) =
    (tab.bounding_boxes(css(".tallies th"))[0], tab.bounding_boxes(css(".tallies td"))[0])
  expect (row.y - heading.y - heading.height).abs() < 1.0
  expect holds(tab.bounding_box(css(".tallies")), row)
}

test "the next shirker's tallies start at the top" {
  set_time_limit(8m)
  tab = open_scrolled().tab
  tab.press("f")
  wait(250ms)
  expect_first_tally_on_top(tab)
}

test "tallies start at the top whichever way the bird changes, and keep the focus" {
  set_time_limit(8m)
  var viewer = open_scrolled()
  for way in ["name", "tap", "b", "f", "name", "f", "tap"] {
    was = viewer.followed()
    viewer.tab.focus(css(".tallies"))
    match way {
      "name" => {
        companion = Portrait.of(viewer.twin.sky, was).companions.last() else panic("no tallies")
        viewer.click_companion(companion)
      }
      "tap" => {
        id = viewer.birds_in_view().first_where(id => id != was and viewer.point_of(id).y < 220)
          else panic("no other bird")
        viewer.tap_bird(id)
      }
      else => viewer.press(way)
    }

    viewer.look_away(2s)
    bird = viewer.followed()
    expect bird != was and viewer.tab.texts(css(".portrait h2")) == [portrait.name_of(bird)]
    expect_first_tally_on_top(viewer.tab)
    expect way.size > 1 or viewer.tab.is_focused(css(".tallies"))
    viewer.scroll_to_end()
  }
}

test "a bird's tallies keep their scroll while their figures and their order change" {
  set_time_limit(8m)
  tab = open_scrolled().tab
  first = tab.texts(css(".tallies tbody button"))
  tab.press("p")
  wait(1s)
  expect scroll_of(tab) > 20.0

  tab.scroll_by(css(".tallies"), 0.0, 40.0 - scroll_of(tab))
  for _ in 0..60 {
    wait(1s)
    expect scroll_of(tab) >= 40.0
  }

  expect tab.texts(css(".tallies tbody button")) != first
}
