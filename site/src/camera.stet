// The part of the sky that the window shows.
import shading { Camera2d, Vec2, sqrt, vec2 }

// `window` is its size in CSS pixels. At a `zoom` of 1, it shows about a third of the birds.
pub data Camera { center: Vec2 = Vec2.zero(), zoom: F32 = 1, window: Vec2 = vec2(1280, 800) }

pub fn Camera.pixels_per_meter(self) -> F32 {
  (sqrt(@window.x * @window.y) / 135).clamp(6, 11) * @zoom
}

// More can be seen of a layer that's `depth` below the birds, and zooming in changes it less.
pub fn Camera.view(self, depth: F32 = 0) -> Camera2d {
  size = @window / @pixels_per_meter() * (1 + depth * @zoom)
  Camera2d { top_left: @center - size / 2, size }
}

// The place in the sky that's under a point of the window.
pub fn Camera.place_under(self, point: Vec2) -> Vec2 {
  @center + (point - @window / 2) / @pixels_per_meter()
}
