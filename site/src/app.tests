import shading { Vec2 }
import test_tabs { open_tab }
import ./greenery
import ./terrain { Terrain }
import ./viewing { open_sky }

with test_tabs

test "birds are drawn where they fly, and not in the gaps between them" {
  set_time_limit(2m)
  viewer = open_sky()
  points = viewer.birds_in_view()[..40].map(id => viewer.point_of(id))
  for point in points { expect viewer.color_at(point).r > 220 }
  expect points.count(point => viewer.color_at(point + vec2(9, 0)).r > 220) < 8
}

fn is_open_farmland(terrain: Terrain) -> Bool {
  greenery.farming(terrain) == 1 and greenery.woodiness(terrain) == 0
}

test "the sea is blue and the farmland is green, where the terrain has them" {
  set_time_limit(2m)
  viewer = open_sky(width: 1100)
  open = viewer.empty_points()
  sea = open.filter(point => viewer.terrain_at(point).ashore < -3)
  farms = open.filter(point => is_open_farmland(viewer.terrain_at(point)))
  expect sea.size > 10 and farms.size > 10
  for color in sea.map(point => viewer.color_at(point)) { expect color.b > color.g }
  for color in farms.map(point => viewer.color_at(point)) { expect color.g > color.b }
}

test "a browser with no GPU is told so" {
  expect open_tab("/").is_visible("This page needs WebGPU.")
}

test "the weather's first squall is drawn in blue over the land" {
  set_time_limit(2m)
  var viewer = open_sky(width: 1100)
  viewer.watch(12s)
  dry = viewer.empty_points().filter(point => viewer.terrain_at(point).ashore > 1)
  windy = dry.filter(point => viewer.wind_at(point) > 0.5)
  calm = dry.filter(point => viewer.wind_at(point) == 0 and viewer.terrain_at(point).height < 0.3)
  expect windy.size > 3 and calm.size > 10
  for color in windy.map(point => viewer.color_at(point)) { expect color.b > color.g + 5 }
  for color in calm.map(point => viewer.color_at(point)) { expect color.b < color.g + 5 }
}
