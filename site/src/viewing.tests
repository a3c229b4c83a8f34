// A viewer of the page, for tests that need to know where things are in its picture.
import shading { Vec2, direction, vec2 }
import test_tabs { BoundingBox, BrowserTab, TestColor, css, open_blank_tab, wait }
import extra/gestures
import ./ibis { Ibis }
import ./portrait { Companion }
import ./tallies { BirdId }
import ./terrain { Terrain }
import ./world { Request, World }

// `twin` is a copy of the page's world, which says where to look. The methods here keep it in step,
// so a test acts and waits only by them, or else takes the `tab` and leaves the twin behind.
pub type Viewer { pub readonly tab: BrowserTab, pub readonly twin: World, is_paused: Bool = false }

// The window is small and its frames are few, since a test's GPU is drawn in software.
pub fn open_sky(width: Int = 640, height: Int = 480) -> Viewer {
  var viewer = Viewer { tab: open_blank_tab(), twin: World(1) }
  viewer.tab.add_gpu()
  viewer.resize(width, height)
  viewer.tab.set_frame_rate(4)
  viewer.tab.visit("/")
  viewer.watch(1s)
  viewer
}

// ## Waiting

// Nothing is drawn, so the picture stays as it was last watched.
pub fn Viewer.look_away(edit self, time: Duration) {
  @tab.set_gpu_drawing(false)
  @pass(time)
}

// Only the last frame is drawn.
pub fn Viewer.watch(edit self, time: Duration) {
  @look_away(time - 250ms)
  @tab.set_gpu_drawing(true)
  @pass(250ms)
  @tab.set_gpu_drawing(false)
}

fn Viewer.pass(edit self, time: Duration) {
  wait(time)
  for _ in 0..time.ms() / 250 { @twin.advance(0.25, is_paused: @is_paused) }
}

// A copy of the twin goes ahead to find out how long to wait, so that just one frame is drawn.
pub fn Viewer.watch_until(edit self, is_done: fn(Viewer) -> Bool) {
  var ahead = copy self
  for frames in 1..=240 {
    ahead.twin.advance(0.25, is_paused: @is_paused)
    if is_done(ahead) {
      @watch(250ms * frames)
      return
    }
  }

  panic("it didn't happen within a minute")
}

// Watches until a bird in view is as wanted, given the time, and returns that bird.
pub fn Viewer.watch_for(edit self, is_wanted: fn(Ibis, F32) -> Bool) -> BirdId {
  @watch_until(now => now.find_in_view(is_wanted) is not none)
  @find_in_view(is_wanted) else panic("it was just seen")
}

fn Viewer.find_in_view(self, is_wanted: fn(Ibis, F32) -> Bool) -> BirdId? {
  @birds_in_view().first_where(id => is_wanted(@twin.sky.birds[id], @twin.time()))
}

// ## Acting

// What a key or a button should ask of the world. This is apart from controls.stet, to check it.
fn request_of(control: Str) -> Request {
  match control {
    "s" | "Add shirkers" => :add_shirkers
    "b" => :find_bird
    "f" | "Follow a shirker" => :find_shirker
    "r" | "Let it rest" => :give_rest
    "w" => :blow_across
    "i" | "Zoom in" => :zoom_by(1.7)
    "o" => :zoom_by(1 / 1.7)
    "left" => :drag_view(vec2(0, 0), vec2(80, 0), 1)
    "escape" | "Stop following" => :let_go
    "Make it shirk" | "Make it play fair" => :change_ways
    else => panic("the twin doesn't know that control")
  }
}

fn Viewer.mirror(edit self, control: Str) {
  if control is "p" | "Fly on" {
    @is_paused = not @is_paused
  } else {
    @twin.obey(request_of(control))
  }
}

pub fn Viewer.press(edit self, key: Str) {
  @tab.press(key)
  @mirror(key)
}

pub fn Viewer.click(edit self, button: Str) {
  @tab.click(button)
  @mirror(button)
}

// Clicks a name in the followed bird's tallies.
pub fn Viewer.click_companion(edit self, companion: Companion) {
  @tab.click(companion.name)
  @twin.obey(:follow(Size(companion.id)))
}

pub fn Viewer.tap(edit self, point: Vec2) {
  @drag(point, point)
  @twin.obey(:tap(point))
}

// The twin is told which bird was meant, so that it can't share a mistake of the page's.
pub fn Viewer.tap_bird(edit self, id: BirdId) {
  @drag(@point_of(id), @point_of(id))
  @twin.obey(:follow(id))
}

pub fn Viewer.blow(edit self, from: Vec2, to: Vec2) {
  @drag(from, to)
  @twin.obey(:blow(from, to))
}

pub fn Viewer.pan(edit self, from: Vec2, to: Vec2) {
  @tab.key_down("shift")
  @drag(from, to)
  @tab.key_up("shift")
  @twin.obey(:drag_view(from, to, 1))
}

// Drags a bird to the middle of the window in eight strides.
pub fn Viewer.pan_to_bird(edit self, id: BirdId) {
  middle = @twin.camera.window / 2
  stride = (middle - @point_of(id)) / 8
  for _ in 0..8 { @pan(middle, middle + stride) }
}

fn Viewer.drag(self, from: Vec2, to: Vec2) {
  @tab.point_at(css("canvas"), F64(from.x), F64(from.y))
  @tab.pointer_down()
  @tab.point_at(css("canvas"), F64(to.x), F64(to.y))
  @tab.pointer_up()
}

pub fn Viewer.turn_wheel(edit self, dy: F64) {
  @tab.scroll_by(css("canvas"), 0.0, dy)
  middle = @twin.camera.window / 2
  scale = gestures.wheel(PointerEvent { dy }, always_zooms: true).scale
  @twin.obey(:drag_view(middle, middle, F32(scale)))
}

// One finger is held still while another moves.
pub fn Viewer.pinch(edit self, held: Vec2, from: Vec2, to: Vec2) {
  @tab.finger_down(css("canvas"), F64(held.x), F64(held.y))
  @tab.finger_down(css("canvas"), F64(from.x), F64(from.y), finger: 2)
  @tab.finger_move(css("canvas"), F64(to.x), F64(to.y), finger: 2)
  @tab.finger_up(finger: 2)
  @tab.finger_up()
  scale = (to - held).length() / (from - held).length()
  @twin.obey(:drag_view((held + from) / 2, (held + to) / 2, scale))
}

pub fn Viewer.resize(edit self, width: Int, height: Int) {
  @tab.resize(width, height)
  @twin.camera.window = vec2(F32(width), F32(height))
}

// ## Looking

pub fn Viewer.followed(self) -> BirdId { @twin.followed else panic("no bird is followed") }

pub fn Viewer.color_at(self, point: Vec2) -> TestColor {
  @tab.color_at(css("canvas"), F64(point.x), F64(point.y))
}

pub fn Viewer.point_of(self, id: BirdId) -> Vec2 {
  bird = @twin.sky.birds[id]
  (bird.at - bird.velocity * @twin.lag - @twin.camera.center) * @twin.camera.pixels_per_meter()
    + @twin.camera.window / 2
}

pub fn Viewer.birds_in_view(self) -> List<BirdId> {
  @twin.sky.ids()
    .filter(id => (@point_of(id) / @twin.camera.window - 0.5).max_abs_component() < 0.44)
}

// Points all over the window that have no bird near them.
pub fn Viewer.empty_points(self) -> List<Vec2> {
  cell = @twin.camera.window / vec2(20, 10)
  List
    .filled_by(200, k => (vec2(F32(k % 20), F32(k / 20)) + 0.5) * cell)
    .filter(point => @is_empty_at(point))
}

pub fn Viewer.is_empty_at(self, point: Vec2) -> Bool {
  place = @twin.camera.place_under(point)
  @twin.sky.birds.all(bird => (bird.at - place).length() > 4)
}

// This holds before the camera has moved.
pub fn Viewer.terrain_at(self, point: Vec2) -> Terrain {
  Terrain(@twin.camera.place_under(point) * 1.5 + vec2(@twin.time() * 4.5, 0))
}

pub fn Viewer.wind_at(self, point: Vec2) -> F32 {
  @twin.sky.wind.strength_at(@twin.camera.place_under(point))
}

// The colors of twelve points on a circle, whose radius is in meters, round a bird.
pub fn Viewer.colors_round(self, id: BirdId, radius: F32) -> List<TestColor> {
  pixels = radius * @twin.camera.pixels_per_meter()
  List.filled_by(12, k => @color_at(@point_of(id) + direction(F32(k) * 0.5236) * pixels))
}

pub fn Viewer.expect_birds_drawn(self) {
  birds = @birds_in_view()
  expect birds.size >= 10
  for id in birds[..10] { expect @color_at(@point_of(id)).r > 200 }
}

// ## The card

// This waits for the next frame, so it's for a tab that has left its twin behind.
pub fn is_following(tab: BrowserTab) -> Bool {
  wait(250ms)
  tab.count(css(".portrait")) == 1
}

// How many pixels of the tallies have been scrolled out of sight.
pub fn scroll_of(tab: BrowserTab) -> F64 {
  tab.bounding_box(css(".tallies")).y - tab.bounding_box(css(".tallies table")).y
}

pub fn Viewer.scroll_to_end(edit self) {
  @tab.scroll_by(css(".tallies"), 0.0, 2000.0)
  @look_away(250ms)
  expect scroll_of(@tab) > 10.0
}

pub fn holds(outer: BoundingBox, inner: BoundingBox) -> Bool {
  outer.x <= inner.x
    and inner.x + inner.width <= outer.x + outer.width
    and outer.y <= inner.y
    and inner.y + inner.height <= outer.y + outer.height
}
