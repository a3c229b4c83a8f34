// The part of the sky that the window shows.
import shading { Camera2d, Vec2, exp, sqrt, vec2 }
import ./ibis { Ibis, limited }

// At a zoom of 1 the window shows about a quarter of the birds, and at the widest a desktop's
// shows nearly all.
pub const widest_zoom: F32 = 0.35
const closest_zoom: F32 = 9

// `window` is its size in CSS pixels. `zoom` eases toward `wanted_zoom`, and a view that has
// strayed eases back to `returning_to`.
pub data Camera {
  center: Vec2 = Vec2.zero(),
  zoom: F32 = 1,
  wanted_zoom: F32 = 1,
  window: Vec2 = vec2(1280, 800),
  returning_to: Vec2? = none,
}

pub fn Camera.pixels_per_meter(self) -> F32 {
  (sqrt(@window.x * @window.y) / 135).clamp(6, 11) * @zoom
}

// More can be seen of a layer that's `depth` below the birds, and zooming in changes it less.
pub fn Camera.view(self, depth: F32 = 0) -> Camera2d {
  size = @window / @pixels_per_meter() * (1 + depth * @zoom)
  Camera2d { top_left: @center - size / 2, size }
}

// The place in the sky that's under a point of the window.
pub fn Camera.place_under(self, point: Vec2) -> Vec2 {
  @center + (point - @window / 2) / @pixels_per_meter()
}

// What was under `from` comes to be under `to`, and everything grows about it by `scale`.
pub fn Camera.drag(edit self, from: Vec2, to: Vec2, scale: F32) {
  held = @place_under(from)
  @zoom = (@zoom * scale).clamp(widest_zoom, closest_zoom)
  @wanted_zoom = @zoom
  @center += held - @place_under(to)
  @returning_to = none
}

pub fn Camera.zoom_to(edit self, zoom: F32) { @wanted_zoom = zoom.clamp(widest_zoom, closest_zoom) }

// Eases toward the wanted zoom and the subject. With no subject, it eases back toward the birds if
// it has gone beyond them all.
pub fn Camera.glide(edit self, seconds: F32, birds: [Ibis], subject: Vec2? = none) {
  ease = 1 - exp(seconds * -4)
  @zoom *= (@wanted_zoom / @zoom).pow(ease)
  @returning_to = if subject is none { @way_back(birds) else @returning_to } else { none }
  off_center = (@subject_point() - @window / 2) / @pixels_per_meter()
  goal = subject.map(at => at - off_center) else @returning_to else @center
  @center = @center.mix(goal, ease)
}

// The view may rest anywhere among the birds, however wide the gaps. It's beyond them all if none
// lies ahead of it, looking away from the nearest, and should then have that one near its middle.
fn Camera.way_back(self, birds: [Ibis]) -> Vec2? {
  nearest = try birds.min_by(bird => (bird.at - @center).length_squared())
  outward = @center - nearest.at
  if birds.any(bird => (bird.at - @center).dot(outward) > 0) { return none }
  size = @view().size
  nearest.at + limited(outward, min(size.x, size.y) / 4)
}

// Where in the window a subject is kept, clear of the census and the card as style.css has them.
fn Camera.subject_point(self) -> Vec2 {
  (width, height) = (@window.x, @window.y)
  if width >= 480 and height <= 500 {
    return vec2(min(width / 2, width - 400), max(height / 2, 205))
  }

  if width <= 700 {
    return vec2(width / 2, min(height * 0.37, max(height - 390, 132)))
  }

  vec2(min(width / 2, width - 420), max(height / 2, 300))
}

test "a drag or a pinch keeps hold of the place under it" {
  var camera = Camera {}
  held = camera.place_under(vec2(100, 700))
  camera.drag(vec2(100, 700), vec2(300, 650), F32(each(1.0, 2.5, 0.001, 1000.0)))
  expect (camera.place_under(vec2(300, 650)) - held).length() < 0.001
  expect widest_zoom <= camera.zoom <= closest_zoom
}

test "a view that's dragged far from the birds comes back" {
  var camera = Camera { center: vec2(5000, -5000) }
  camera.glide(5, [Ibis(vec2(-200, 0)), Ibis(vec2(150, -80)), Ibis(vec2(0, 120))])
  expect (camera.center - vec2(150, -80)).length() < 30
}
