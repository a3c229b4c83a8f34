// The states in which the page's tests begin.
import test_tabs { css }
import ./viewing { Viewer, open_sky }

// The flight is paused after a second.
pub fn open_paused(width: Int = 1280, height: Int = 800) -> Viewer {
  var viewer = open_sky(width, height)
  viewer.press("p")
  viewer
}

// The flight is paused on a new shirker. A pan lets go of it, so its card tells of any pan.
pub fn open_following() -> Viewer {
  var viewer = open_paused(900, 600)
  for key in ["s", "f"] { viewer.press(key) }
  viewer.look_away(250ms)
  expect viewer.tab.count(css(".portrait")) == 1
  viewer
}

// The flight is paused on a shirker that has just been refused.
pub fn open_grudge() -> Viewer {
  var viewer = open_sky(width: 320, height: 568)
  for key in ["s", "f"] { viewer.press(key) }
  viewer.watch_until(now => now.twin.sky.reputations.has_bad_name(now.followed()))
  viewer.press("p")
  expect viewer.tab.count(css(".grudge")) > 0
  viewer
}

// The flight is paused on a refused shirker that now plays fair, and is a second into its amends.
pub fn open_amends() -> Viewer {
  var viewer = open_grudge()
  for button in ["Make it play fair", "Fly on"] { viewer.click(button) }
  viewer.watch_until(now => now.twin.sky.reputations.counted(now.followed()) >= 20)
  viewer.press("p")
  viewer
}

// The flight is paused on a bird that's behind another, and has just been given a rest.
pub fn open_rest(width: Int = 900, height: Int = 600) -> Viewer {
  var viewer = open_paused(width, height)

  // R comes first, to see that it does nothing while no bird is followed.
  for key in ["r", "b"] { viewer.press(key) }
  viewer.look_away(250ms)
  expect viewer.tab.count(css(".portrait")) == 1 and viewer.tab.count(css(".resting")) == 0
  viewer.click("Let it rest")
  viewer.look_away(250ms)
  viewer
}

// The flight is paused on a shirker whose tallies have been scrolled to the end.
pub fn open_scrolled() -> Viewer {
  var viewer = open_sky(width: 320, height: 568)
  for _ in 0..10 { viewer.press("s") }
  viewer.look_away(59s)
  viewer.press("p")
  viewer.press("f")
  viewer.look_away(2s)
  viewer.scroll_to_end()
  viewer
}
