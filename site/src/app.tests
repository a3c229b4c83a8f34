import shading { Vec2 }
import test_tabs { BrowserTab, TestColor, css, open_blank_tab, open_tab, wait }

with test_tabs

// The window is small and its frames are few, since a test's GPU is drawn in software.
fn open_sky(width: Int = 640, height: Int = 480) -> BrowserTab {
  tab = open_blank_tab()
  tab.add_gpu()
  tab.resize(width, height)
  tab.set_frame_rate(4)
  tab.visit("/")
  wait(1s)
  tab
}

// A copy of the page's world as `open_sky` leaves it, which says where to look in the picture.
fn twin() -> World {
  var world = World(1)
  world.camera.window = vec2(640, 480)
  for _ in 0..4 { world.advance(0.25) }
  world
}

fn color_at(tab: BrowserTab, point: Vec2) -> TestColor {
  tab.color_at(css("canvas"), F64(point.x), F64(point.y))
}

// Where in the window a bird is, if it's well inside it.
fn point_of(world: World, id: Int) -> Vec2? {
  bird = world.sky.birds[id]
  point = (bird.at - bird.velocity * world.lag - world.camera.view().top_left)
    * world.camera.pixels_per_meter()
  if 20 < point.x < 620 and 20 < point.y < 460 { point } else { none }
}

test "birds are drawn where they fly, and not in the gaps between them" {
  (tab, world) = (open_sky(), twin())
  points = List.filled_by(60, k => k * 7).filter_map(id => point_of(world, id))
  expect points.size > 20
  for point in points { expect color_at(tab, point).r > 220 }
  expect points.count(point => color_at(tab, point + vec2(9, 0)).r > 220) < 4
}

test "a browser with no GPU is told so" {
  expect open_tab("/").is_visible("This page needs WebGPU.")
}

test "the flight begins over a coast, with blue sea behind and green land ahead" {
  tab = open_sky(width: 1000, height: 300)
  sea = List.filled_by(9, k => color_at(tab, vec2(20 + F32(k) * 5, 150)))
  land = List.filled_by(9, k => color_at(tab, vec2(940 + F32(k) * 5, 60)))
  expect sea.count(color => color.b > color.g > color.r) > 5
  expect land.count(color => color.g > color.b + 5 and color.g > 30) > 5
}
