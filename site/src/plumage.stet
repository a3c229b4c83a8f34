// How an ibis looks from above.
import graphics { Fragment }
import math { tau }
import shading { Quad, Rgb, Rgba, Vec2, abs, cos, mix, rgb, saturate, sin, smoothstep, sqrt, vec2 }
import ./ibis
import ./sky { Sky }

// Half a wingspan, in meters. Shapes here are measured in these, with x toward the bill.
const reach: F32 = 0.88

// However its wings beat, all of a bird is within this many meters of its middle.
pub const radius: F32 = 0.95

// A bird as it's drawn. `heading` has a length of 1, and `strength` runs from 0 to 1.
pub data Figure { at: Vec2, heading: Vec2, wingbeat: F32, stroke: F32, strength: F32 }

// Frames fall between moments, so each bird is drawn where it was `lag` seconds before the latest.
pub fn figures(sky: Sky, lag: F32) -> List<Figure> {
  List.filled_by(sky.birds.size, id => {
    (bird, is_helped) = (sky.birds[id], sky.flock.helpers[id] is not none)
    Figure {
      at: bird.place_before(lag),
      heading: vec2(1, bird.slope()).normalize_or_zero(),
      wingbeat: bird.wingbeat - ibis.beats_a_second(is_helped) * F32(tau) * lag,
      stroke: if is_helped { 0.09 } else { 0.17 },
      strength: sky.flock.share_of_strength(id),
    }
  })
}

// From crimson when it's spent, through orange and gold, to white.
pub fn tint(strength: F32) -> Rgb {
  rgb(0.8, 0.015, 0.05)
    .mix(rgb(1, 0.2, 0.04), smoothstep(0.2, 0.55, strength))
    .mix(rgb(1, 0.66, 0.16), smoothstep(0.52, 0.76, strength))
    .mix(rgb(1, 0.98, 0.92), smoothstep(0.72, 0.88, strength))
}

pub fn Figure.quad(self, pixel_size: F32) -> Quad {
  across = @heading * (reach * margin(pixel_size))
  Quad { center: @at, across, down: across.perpendicular() }
}

// The quad leaves room for the edges to fade.
fn margin(pixel_size: F32) -> F32 { 1.05 + pixel_size * 1.5 }

// How much the bird hides of the pixel at `uv` in its quad. `pixel_size` is in meters.
pub fn Figure.coverage(self, uv: Vec2, pixel_size: F32) -> F32 {
  at = (uv * 2 - 1) * margin(pixel_size)
  feathered = min(@wing_distance(at), trunk_distance(at))
  outside = min(feathered, bill_and_legs_distance(at) + pixel_size * 0.55)

  // A far bird is drawn a little plump, or its wings would be thinner than a pixel.
  smoothstep(pixel_size * 0.85, pixel_size * -0.45, outside)
}

// Whether any of the bird is drawn at this place in the sky.
pub fn Figure.covers(self, place: Vec2, pixel_size: F32) -> Bool {
  offset = place - @at
  at = vec2(offset.dot(@heading), offset.dot(@heading.perpendicular())) / reach
  @coverage(at / margin(pixel_size) / 2 + 0.5, pixel_size) > 0
}

pub fn Figure.color_at(self, pixel: Fragment, pixel_size: F32) -> Rgba? {
  coverage = @coverage(pixel.uv, pixel_size)
  if coverage <= 0 { return none }

  // Details that are smaller than a pixel would only muddy the tint.
  detail = smoothstep(0.13, 0.04, pixel_size)
  at = (pixel.uv * 2 - 1) * margin(pixel_size)
  tint(@strength).mix(@markings(at), detail).with_alpha(coverage)
}

// The wingtips are dipped in ink, and the bill and legs are coral.
fn Figure.markings(self, at: Vec2) -> Rgb {
  trunk = trunk_distance(at)
  inky = smoothstep(0.8, 0.9, abs(at.y) / @span() - at.x * 0.2)
  bare = smoothstep(0, 0.02, min(@wing_distance(at), trunk) - bill_and_legs_distance(at))
  (tint(@strength) * @lighting(at, trunk))
    .mix(tint(@strength) * rgb(0.2, 0.2, 0.3), inky)
    .mix(rgb(0.95, 0.3, 0.22), bare)
}

// Raised or lowered wings look shorter from above.
fn Figure.span(self) -> F32 { 1 - @stroke * (1 - cos(@wingbeat)) }

// These distances are to an outline, and are negative inside it.
fn Figure.wing_distance(self, at: Vec2) -> F32 {
  out = saturate(abs(at.y) / @span())
  sweep = (0.32 + sin(@wingbeat) * @stroke * 0.9) * out * out
  middle = sin(out * 2.5) * 0.15 - sweep - 0.03
  fingers = (0.5 + 0.5 * cos(out * 46)) * out * 0.035
  half_chord = 0.2 * sqrt(saturate(1 - out.powi(3))) * (1 - out * 0.15)
  max(max(at.x - middle, middle - at.x + fingers) - half_chord, abs(at.y) - @span())
}

fn trunk_distance(at: Vec2) -> F32 {
  breast = distance_to_limb(at, vec2(0.06, 0), vec2(-0.38, 0), 0.12, 0.07)
  neck = distance_to_limb(at, vec2(0.1, 0), vec2(0.5, 0), 0.06, 0.024)
  min(min(breast, neck), (at - vec2(0.52, 0)).length() - 0.048)
}

// The bill is turned a little to one side, to show the curve that makes it an ibis.
fn bill_and_legs_distance(at: Vec2) -> F32 {
  curved = vec2(at.x, at.y - max(at.x - 0.6, 0).powi(2) * 1.1)
  min(
    distance_to_limb(curved, vec2(0.57, 0), vec2(0.97, 0), 0.024, 0.01),
    distance_to_limb(vec2(at.x, abs(at.y)), vec2(-0.4, 0.025), vec2(-0.76, 0.018), 0.011, 0.011),
  )
}

fn distance_to_limb(at: Vec2, from: Vec2, to: Vec2, from_radius: F32, to_radius: F32) -> F32 {
  along = saturate((at - from).dot(to - from) / (to - from).length_squared())
  (at - from.mix(to, along)).length() - mix(from_radius, to_radius, along)
}

// One wing tilts toward the light as the other tilts away, and the flight feathers are ribbed.
fn Figure.lighting(self, at: Vec2, trunk: F32) -> F32 {
  ribs = cos(abs(at.y) / @span() * 46) * smoothstep(0.05, -0.15, at.x) * 0.07
  wing =
    0.86 + at.y * sin(@wingbeat) * 0.14 + at.x * 0.45 + ribs - smoothstep(0.07, 0, trunk) * 0.16
  mix(wing, 0.98 - at.y * 1.6, smoothstep(0.008, -0.008, trunk))
}
