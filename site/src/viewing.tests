// Helpers for tests that look at the page's picture.
import shading { Vec2, vec2 }
import test_tabs { BrowserTab, TestColor, css, open_blank_tab, wait }
import ./tallies { BirdId }
import ./terrain { Terrain }
import ./world { World }

// `twin` is a copy of the page's world that's kept in step with it, and says where to look.
pub data Viewer { tab: BrowserTab, twin: World }

// The window is small and its frames are few, since a test's GPU is drawn in software.
pub fn open_sky(width: Int = 640, height: Int = 480) -> Viewer {
  var viewer = Viewer { tab: open_blank_tab(), twin: World(1) }
  viewer.twin.camera.window = vec2(F32(width), F32(height))
  viewer.tab.add_gpu()
  viewer.tab.resize(width, height)
  viewer.tab.set_frame_rate(4)
  viewer.tab.visit("/")
  viewer.watch(1s)
  viewer
}

// Only the last frame is drawn.
pub fn Viewer.watch(edit self, time: Duration) {
  @tab.set_gpu_drawing(false)
  wait(time - 250ms)
  @tab.set_gpu_drawing(true)
  wait(250ms)
  for _ in 0..time.ms() / 250 { @twin.advance(0.25) }
}

pub fn Viewer.color_at(self, point: Vec2) -> TestColor {
  @tab.color_at(css("canvas"), F64(point.x), F64(point.y))
}

pub fn Viewer.point_of(self, id: BirdId) -> Vec2 {
  bird = @twin.sky.birds[id]
  (bird.at - bird.velocity * @twin.lag - @twin.camera.center) * @twin.camera.pixels_per_meter()
    + @twin.camera.window / 2
}

pub fn Viewer.birds_in_view(self) -> List<BirdId> {
  ids: List<BirdId> = List.filled_by(@twin.sky.birds.size, id => id)
  ids.filter(id => (@point_of(id) / @twin.camera.window - 0.5).max_abs_component() < 0.44)
}

// Points all over the window that have no bird near them.
pub fn Viewer.empty_points(self) -> List<Vec2> {
  List
    .filled_by(
      200,
      k => (vec2(F32(k % 20), F32(k / 20)) + 0.5) / vec2(20, 10) * @twin.camera.window,
    )
    .filter(point => {
      place = @twin.camera.place_under(point)
      @twin.sky.birds.all(bird => (bird.at - place).length() > 4)
    })
}

// This holds before the camera has moved.
pub fn Viewer.terrain_at(self, point: Vec2) -> Terrain {
  Terrain(@twin.camera.place_under(point) * 1.5 + vec2(@twin.time() * 4.5, 0))
}

pub fn Viewer.wind_at(self, point: Vec2) -> F32 {
  @twin.sky.wind.strength_at(@twin.camera.place_under(point))
}
