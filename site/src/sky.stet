// The whole migration, which moves on one moment at a time.
import random
import shading { Vec2, direction, sqrt, vec2 }
import ./flock { Flight, Flock, moments_per_second }
import ./ibis { Ibis, moment_seconds }
import ./line { Line }
import ./skein { Skein, sky_reach, spacing }

pub const bird_count = 2400

// `birds` and the lists in `flock` are in the same order. Every bird is in exactly one skein.
pub data Sky { flock: Flock, birds: List<Ibis>, skeins: List<Skein>, rng: random.Rng }

// A sky of chevrons of many sizes, which are spread like the seeds of a sunflower.
pub fn Sky.new(seed: Int, count: Size = bird_count) -> Sky {
  var rng = random.new(seed), birds = List<Ibis>(), skeins = List<Skein>()
  while birds.size < count {
    size = min(5 + rng.below(18) + rng.below(6) * rng.below(9), count - birds.size)
    outward = sqrt(F32(birds.size) / F32(bird_count))
    center = direction(F32(skeins.size) * golden_angle) * sky_reach * outward
    line = add_chevron(edit birds, size, center)
    skeins.push(Skein { line, whim: F32(rng.float()) * 1000 })
  }

  limits: List<Size> =
    List.filled_by(count, _ => rng.between(15 * moments_per_second, 23 * moments_per_second))
  Sky { flock: Flock(limits, flock.full_strength * 3 / 4), birds, skeins, rng }
}

const golden_angle: F32 = 2.4

fn add_chevron(edit birds: List<Ibis>, size: Size, center: Vec2) -> Line {
  (first, front) = (birds.size, size / 2)
  for place in 0..size {
    rank = F32(place - front)
    at = center + vec2(F32(size) * 0.3 - rank.abs(), rank) * spacing
    birds.push(Ibis(at, wingbeat: rank.abs() * 0.7 % 6))
  }

  Line(List.filled_by(size, place => first + place), front)
}

pub fn Sky.time(self) -> F32 { F32(@flock.moment) * moment_seconds }

// Whether it's this one's turn, when each of many things is to be done once in `period` moments.
pub fn Sky.is_due(self, number: Int, period: Int) -> Bool { (@flock.moment + number) % period == 0 }

pub fn Sky.step(edit self) {
  @steer()
  for skein in @skeins { skein.move_posts(edit @birds, @time()) }
  for edit bird in @birds { bird.fly() }
  @flock.fly(@flights())
  for id, helper in @flock.helpers { @birds[id].flap(helper is not none) }
  for id in 0..@birds.size {
    if @is_due(id, 5 * moments_per_second) { @flock.make_room(id) }
  }
}

fn Sky.steer(edit self) {
  airspaces = @skeins.map(skein => skein.airspace(@birds))
  for number, airspace in airspaces {
    if @is_due(number, 8) { @skeins[number].roam(airspace, airspaces, @time()) }
  }
}

// Where each bird is and whom it follows. The flock's rules decide what that earns it.
fn Sky.flights(self) -> List<Flight> {
  var flights = @birds.map(bird => Flight { pose: bird.pose() })
  for skein in @skeins {
    for place, id in skein.line.birds {
      if skein.line.ahead_of(place) is some(ahead) {
        flights[id].following = skein.line.birds[ahead]
      }
    }
  }

  flights
}
