// The page as a whole. Its parts are tested in scene.tests, controls.tests, card.tests and
// layout.tests.
import test_tabs { BrowserTab, becomes_true, css, open_tab, wait }
import ./openings { open_paused }
import ./viewing { is_following, open_sky }

with test_tabs

fn census_figure(tab: BrowserTab, label: Str) -> Int {
  tab.texts(css(".census div")).filter_map(text => try text.strip_prefix("{label} ")?.to_int())[0]
}

test "the first flight in README.md goes as it says" {
  set_time_limit(16m)
  tab = open_sky(width: 1280, height: 800).tab
  tab.press("b")
  expect is_following(tab) and tab.count(css(".doing")) == 1 and tab.count(css(".tallies td")) > 0
  tab.press("r")
  wait(1s)
  expect tab.texts(css(".resting")) == ["Resting, 9.00 s left"]

  tab.press("escape")
  for _ in 0..10 { tab.press("s") }
  expect not is_following(tab) and census_figure(tab, "Shirkers") == 30
  wait(30s)
  expect census_figure(tab, "Refusals") >= 10

  for _ in 0..30 {
    tab.press("f")
    if is_following(tab) and tab.has_text(css(".portrait"), "have heard") { break }
  }

  tab.click("Make it play fair")
  wait(250ms)
  expect tab.texts(css(".counted")) == ["0.00 of 10 s"] and census_figure(tab, "Cleared") == 0
  expect becomes_true(30s, () => tab.count(css(".bad-name")) == 0)
  expect census_figure(tab, "Cleared") == 1

  for key in ["escape", "w"] { tab.press(key) }
  expect not is_following(tab) and tab.count(css(".hint")) == 0
}

// ## The census and the hints

test "the readout gives the census, and shirkers can be added until there are thirty" {
  set_time_limit(8m)
  var viewer = open_sky(width: 800, height: 520)
  expect viewer.tab.is_visible("2,400 ibises, sharing the work")
  expect viewer.tab.is_enabled("Add shirkers")
  for _ in 0..10 { viewer.click("Add shirkers") }
  viewer.watch(15s)
  expected = Census.of(viewer.twin.sky)
  expect expected.refusals > 0
  expect viewer.tab.texts(css(".census div")) == [
    "In a wake {expected.percent_in_wakes}%",
    "Longest {expected.longest_line}",
    "Shirkers 30",
    "Refusals {expected.refusals}",
    "Cleared 0",
  ]
  expect viewer.tab.is_disabled("Add shirkers")
  heights = viewer.tab.bounding_boxes(css(".strengths div span")).map(bar => bar.height)
  expect heights.find_where(height => height == heights.max())
    == expected.bands.find_where(count => count == expected.bands.max())
}

test "the hint to tap a bird stays until a bird has been followed, and no longer" {
  set_time_limit(8m)
  var viewer = open_paused(900, 600)
  for key in ["w", "f"] { viewer.press(key) }
  viewer.look_away(250ms)
  expect viewer.tab.texts(css(".portrait, .hint")) == ["Tap a bird to see its tallies."]

  gap = viewer.empty_points().first_where(
    point => point.x > 320
      and viewer.twin.sky.birds.all(
        bird => (bird.at - viewer.twin.camera.place_under(point)).length() > 9
      )
  ) else panic("no empty sky")
  viewer.tap(gap)
  viewer.look_away(250ms)
  expect viewer.tab.texts(css(".portrait, .hint")) == ["Tap a bird to see its tallies."]

  tab = viewer.tab
  for key in ["s", "f"] { tab.press(key) }
  expect is_following(tab)
  tab.press("escape")
  expect not is_following(tab) and tab.count(css(".hint")) == 0
}

// ## When the flight stops

test "pausing holds the birds still until they fly on" {
  set_time_limit(8m)
  var viewer = open_sky()
  viewer.press("p")
  viewer.look_away(3s)
  viewer.click("Fly on")
  viewer.watch(1s)
  viewer.expect_birds_drawn()
}

test "a minute in a hidden tab takes next to nothing off a rest" {
  set_time_limit(8m)
  tab = open_paused().tab
  for key in ["b", "r", "p"] { tab.press(key) }
  wait(1s)
  expect tab.texts(css(".portrait h2, .resting")) == ["Orino", "Resting, 9.00 s left"]
  tab.hide()
  wait(1m)
  tab.show()
  wait(250ms)
  expect tab.texts(css(".resting")) == ["Resting, 8.50 s left"]
  wait(1s)
  expect tab.texts(css(".resting")) == ["Resting, 7.50 s left"]
}

test "the flight goes on from where it was when a lost GPU comes back" {
  set_time_limit(8m)
  var viewer = open_sky()
  viewer.press("p")
  viewer.tab.lose_gpu(missing_for: 1s)
  for _ in 0..12 { viewer.watch(250ms) }  // Every frame is drawn, while it goes and comes back.
  viewer.expect_birds_drawn()
}

test "a browser with no GPU is told so" {
  expect open_tab("/").is_visible("This page needs WebGPU.")
}
