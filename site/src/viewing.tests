// Helpers for tests that look at the page's picture.
import shading { Vec2, direction, vec2 }
import test_tabs { BrowserTab, TestColor, css, open_blank_tab, wait }
import ./ibis { Ibis }
import ./sky { Sky }
import ./tallies { BirdId }
import ./terrain { Terrain }
import ./world { Request, World }

// `twin` is a copy of the page's world that's kept in step with it, and says where to look.
pub data Viewer { tab: BrowserTab, twin: World }

// The window is small and its frames are few, since a test's GPU is drawn in software.
pub fn open_sky(width: Int = 640, height: Int = 480) -> Viewer {
  var viewer = Viewer { tab: open_blank_tab(), twin: World(1) }
  viewer.twin.camera.window = vec2(F32(width), F32(height))
  viewer.tab.add_gpu()
  viewer.tab.resize(width, height)
  viewer.tab.set_frame_rate(4)
  viewer.tab.visit("/")
  viewer.watch(1s)
  viewer
}

// Only the last frame is drawn.
pub fn Viewer.watch(edit self, time: Duration) {
  @tab.set_gpu_drawing(false)
  wait(time - 250ms)
  @tab.set_gpu_drawing(true)
  wait(250ms)
  for _ in 0..time.ms() / 250 { @twin.advance(0.25) }
}

// Nothing is drawn, from now until it's next watched.
pub fn Viewer.look_away(edit self, time: Duration, is_paused: Bool = false) {
  @tab.set_gpu_drawing(false)
  wait(time)
  for _ in 0..time.ms() / 250 { @twin.advance(0.25, is_paused: is_paused) }
}

// Presses a key, and gives the twin the request that it should make.
pub fn Viewer.press(edit self, key: Str, request: Request) {
  @tab.press(key)
  @twin.obey(request)
}

pub fn Viewer.color_at(self, point: Vec2) -> TestColor {
  @tab.color_at(css("canvas"), F64(point.x), F64(point.y))
}

pub fn Viewer.point_of(self, id: BirdId) -> Vec2 {
  bird = @twin.sky.birds[id]
  (bird.at - bird.velocity * @twin.lag - @twin.camera.center) * @twin.camera.pixels_per_meter()
    + @twin.camera.window / 2
}

pub fn Viewer.birds_in_view(self) -> List<BirdId> {
  @twin.sky.ids()
    .filter(id => (@point_of(id) / @twin.camera.window - 0.5).max_abs_component() < 0.44)
}

// Points all over the window that have no bird near them.
pub fn Viewer.empty_points(self) -> List<Vec2> {
  cell = @twin.camera.window / vec2(20, 10)
  List
    .filled_by(200, k => (vec2(F32(k % 20), F32(k / 20)) + 0.5) * cell)
    .filter(point => @is_empty_at(point))
}

pub fn Viewer.is_empty_at(self, point: Vec2) -> Bool {
  place = @twin.camera.place_under(point)
  @twin.sky.birds.all(bird => (bird.at - place).length() > 4)
}

// This holds before the camera has moved.
pub fn Viewer.terrain_at(self, point: Vec2) -> Terrain {
  Terrain(@twin.camera.place_under(point) * 1.5 + vec2(@twin.time() * 4.5, 0))
}

pub fn Viewer.wind_at(self, point: Vec2) -> F32 {
  @twin.sky.wind.strength_at(@twin.camera.place_under(point))
}

// Clicks a button, and gives the twin the request that it should make.
pub fn Viewer.click(edit self, button: Str, request: Request) {
  @tab.click(button)
  @twin.obey(request)
}

pub fn Viewer.drag(self, from: Vec2, to: Vec2) {
  @tab.point_at(css("canvas"), F64(from.x), F64(from.y))
  @tab.pointer_down()
  @tab.point_at(css("canvas"), F64(to.x), F64(to.y))
  @tab.pointer_up()
}

// The colors of twelve points on a circle, whose radius is in meters, round a bird.
pub fn Viewer.colors_round(self, id: BirdId, radius: F32) -> List<TestColor> {
  pixels = radius * @twin.camera.pixels_per_meter()
  List.filled_by(12, k => @color_at(@point_of(id) + direction(F32(k) * 0.5236) * pixels))
}

pub fn Viewer.expect_birds_drawn(self) {
  birds = @birds_in_view()
  expect birds.size >= 10
  for id in birds[..10] { expect @color_at(@point_of(id)).r > 200 }
}

// Watches until a bird in view is as wanted, given the time, and returns that bird.
pub fn Viewer.watch_for(edit self, is_wanted: fn(Ibis, F32) -> Bool) -> BirdId {
  var ahead = copy self
  for frames in 1..=240 {
    ahead.twin.advance(0.25)
    (birds, time) = (ahead.twin.sky.birds, ahead.twin.time())
    if ahead.birds_in_view().first_where(id => is_wanted(birds[id], time)) is some(id) {
      @watch(250ms * frames)
      return id
    }
  }

  panic("no such bird came within a minute")
}

pub fn Viewer.watch_until(edit self, is_done: fn(Sky) -> Bool) {
  var ahead = copy @twin
  for frames in 1..=240 {
    ahead.advance(0.25)
    if is_done(ahead.sky) {
      @watch(250ms * frames)
      return
    }
  }

  panic("it didn't happen within a minute")
}
