// Rings and dots that mark the shirkers, the birds that owe amends and those who have heard, and
// show what the birds are saying to each other.
import graphics { Fragment }
import shading { Quad, Rgb, Rgba, Vec2, abs, black, fract, mix, rgb, smoothstep, sqrt, vec2, white }
import ./ibis { Ibis }
import ./plumage { Figure }
import ./sky { Sky }
import ./tallies { BirdId }

// The key in style.css has these colors too.
const shirker_violet: Rgb = rgb(0.62, 0.16, 1)
const offer_green: Rgb = rgb(0.2, 1, 0.5)
const refusal_red: Rgb = rgb(1, 0.08, 0.14)
const owing_yellow: Rgb = rgb(1, 0.85, 0.03)
const heard_cyan: Rgb = rgb(0.02, 0.9, 1)

// `fill` is how opaque its inside is, compared with its rim.
pub data Ring { at: Vec2, radius: F32, color: Rgb, opacity: F32, fill: F32 = 0 }

pub fn rings(sky: Sky, figures: [Figure], time: F32, lag: F32) -> List<Ring> {
  var rings = List<Ring>()
  for id, bird in sky.birds {
    at = figures[id].at
    if bird.is_shirker {
      rings.push(Ring { at, radius: 1.3, color: shirker_violet, opacity: 1, fill: 0.3 })
    } else if sky.owes_amends(id) {
      rings.push(Ring { at, radius: 1.4, color: owing_yellow, opacity: 1, fill: 0.08 })
    }

    if call_of(bird, at, time, lag) is some(ring) { rings.push(ring) }
  }

  rings
}

pub fn followed_ring(figure: Figure) -> Ring {
  Ring { at: figure.at, radius: 1.1, color: white, opacity: 0.8 }
}

// An offer that's taken is one small ripple, and one that's ignored is repeated, louder.
fn call_of(bird: Ibis, at: Vec2, time: F32, lag: F32) -> Ring? {
  elapsed = bird.act.seconds - bird.act_left - lag
  match bird.act {
    :dropping_back if elapsed < 0.9 => ripple(at, elapsed / 0.9, 1.5, offer_green, 0.35)
    :asking => ripple(at, fract(time * 1.1), 3.6, offer_green, 1)
    :refusing => Ring { ..ripple(at, elapsed / bird.act.seconds, 11, refusal_red, 1), fill: 0.2 }
    else => none
  }
}

fn ripple(at: Vec2, progress: F32, reach: F32, color: Rgb, opacity: F32) -> Ring {
  radius = mix(0.4, reach, sqrt(max(progress, 0)))
  Ring { at, radius, color, opacity: opacity * smoothstep(1, 0.15, progress) }
}

fn rim_width(pixel_size: F32) -> F32 { 0.03 + pixel_size * 1.2 }

pub fn Ring.quad(self, pixel_size: F32) -> Quad {
  Quad.square(@at, @radius + rim_width(pixel_size))
}

pub fn Ring.color_at(self, pixel: Fragment, pixel_size: F32) -> Rgba {
  distance = (pixel.position_2d() - @at).length()
  rim = smoothstep(rim_width(pixel_size), 0, abs(distance - @radius))
  inside = if distance < @radius { mix(0.4, 1, (distance / @radius).powi(2)) * @fill } else { 0 }
  @color.with_alpha(max(rim, inside) * @opacity)
}

pub data Dot { at: Vec2, radius: F32, color: Rgb }

// A mark beside each bird that has heard of the subject. However far out the view is, it's a few
// CSS pixels wide and clear of its bird. A black dot below sets it off from the sea and the clouds.
pub fn marks(sky: Sky, subject: BirdId, figures: [Figure], pixels_per_meter: F32) -> List<Dot> {
  (radius, edge) = (0.1 + 1.6 / pixels_per_meter, 1 / pixels_per_meter)
  beside = vec2(0, -0.9 - radius - edge * 2)
  places = sky.reputations.hearers(subject).map(id => figures[id].at + beside)
  places.map(at => Dot { at, radius: radius + edge, color: black })
    + places.map(at => Dot { at, radius, color: heard_cyan })
}

pub fn Dot.quad(self, pixel_size: F32) -> Quad { Quad.square(@at, @radius + pixel_size) }

pub fn Dot.color_at(self, pixel: Fragment, pixel_size: F32) -> Rgba {
  outside = (pixel.position_2d() - @at).length() - @radius
  @color.with_alpha(smoothstep(0.5, -0.5, outside / pixel_size))
}
