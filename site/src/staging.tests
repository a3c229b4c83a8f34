// Small skies for tests.
import shading { vec2 }
import ./flock { Flight, Flock, moments_per_second }
import ./ibis { Ibis }
import ./sky { Sky }
import ./tallies { BirdId }
import ./wake { Pose }

// These are in moments. The limit is 20.15 s, a fair bird hangs back 2 s short of it, and a shirker
// is refused one moment past it.
pub const usual_limit = 403
pub const hanging_back_debt = usual_limit - 2 * moments_per_second
pub const refused_debt = usual_limit + 1

// One chevron of each size, side by side. Birds are numbered from the first one's left tip.
pub fn sky_of(sizes: [Size], apart: F32 = 25) -> Sky {
  Sky.of(1, List.filled_by(sizes.size, k => (sizes[k], vec2(0, F32(k) * apart))))
}

// The same sky, but every bird has this limit, 80% of its strength and no tallies.
pub fn all_alike(take sky: Sky, limit: Size = usual_limit) -> Sky {
  sky.flock = Flock(List.filled(sky.birds.size, limit), 80_000)
  sky
}

pub const ahead: BirdId = 1
pub const behind: BirdId = 0

pub fn pair() -> Sky { all_alike(sky_of([2])) }

pub fn run_for(edit sky: Sky, seconds: Int) {
  for _ in 0..seconds * moments_per_second { sky.step() }
}

// The test fails if it takes too long. `check` is shown the sky after each moment.
pub fn step_until(
  edit sky: Sky,
  within_seconds: F32,
  is_done: fn(Sky) -> Bool,
  check: fn(Sky) = no_check,
) {
  deadline = sky.time() + within_seconds
  while not is_done(sky) {
    sky.step()
    expect sky.time() < deadline
    check(sky)
  }
}

pub fn no_check(_: Sky) {}

pub fn cover_with_gales(edit sky: Sky) {
  for bird in sky.birds { sky.wind.blow(bird.at, bird.at, 18) }
}

pub fn sizes_in(sky: Sky) -> List<Int> { sky.skeins.map(skein => Int(skein.line.size())) }

// Has one bird lead another for some moments, without moving any of the bodies in the sky.
pub fn make_debt(edit sky: Sky, leader: BirdId, follower: BirdId, moments: Int) {
  var flights = List.filled(sky.birds.size, Flight { pose: Pose { x: 0, y: 0 } })
  flights[follower] = Flight { pose: Pose { x: -130, y: 100 }, following: leader }
  for _ in 0..moments { sky.flock.fly(flights) }
}

// Has one bird lead a shirker until its grudge begins, which gives the shirker a bad name.
pub fn make_grudge(edit sky: Sky, lender: BirdId, shirker: BirdId) {
  sky.birds[shirker].is_shirker = true
  while not sky.flock.ledger.refuses(lender, shirker) { make_debt(edit sky, lender, shirker, 1) }
  sky.reputations.note_grudges(sky.flock)
}

// Has two birds tell each other what they've heard, as if all the rest were out of earshot.
pub fn pass_word(edit sky: Sky, teller: BirdId, listener: BirdId) {
  var bodies = sky.ids().map(id => Ibis(vec2(0, F32(id) * 50)))
  bodies[listener] = bodies[teller]
  sky.reputations.spread(bodies)
}
