// How lines come apart.
import shading { vec2 }
import ./flock { moments_per_second }
import ./line { Line, Place }
import ./skein { Skein, followers_in }
import ./sky { Sky }
import ./tallies { BirdId }

// A tired bird leaves once its line as a whole owes it this much.
const grievance = 22 * moments_per_second

// A skein puts up with this many more birds than it likes.
const crowding = 14

// A bird that owes amends waits this long in front of a line for a rider.
const patience = 15 * moments_per_second

pub fn break_refused_lines(edit sky: Sky) {
  proved require sky.is_whole()
  claim sky.has_only_moved_in_bounds(old sky)
  claim sky.is_settled(sky.flock.ledger)
  claim terminates

  // A line that had no reason to break is as it was.
  claim sky.skeins.size >= old sky.skeins.size and every number, skein in old sky.skeins {
    if skein.is_settled(old sky.birds, sky.flock.ledger) { identical(sky.skeins[number], skein) }
  }

  // Each break adds a skein to the end of the list, where it's looked at later.
  var number = 0
  while number < sky.skeins.size {
    decreases (followers_in(sky.skeins), sky.skeins.size - number)
    invariant sky.is_whole()
      and sky.has_only_moved_in_bounds(old sky)
      and sky.skeins.size >= old sky.skeins.size

    // The lines so far are settled.
    invariant 0 <= number <= sky.skeins.size
      and every done in 0..number { sky.skeins[done].is_settled(sky.birds, sky.flock.ledger) }

    // Those that began so haven't been touched.
    invariant every at, skein in old sky.skeins {
      if skein.is_settled(old sky.birds, sky.flock.ledger) { identical(sky.skeins[at], skein) }
    }

    line = sky.skeins[number].line
    if line.size() > 1 and sky.birds[line.front_bird()].is_shirker {
      drop_out(edit sky, number, line.front)
    } else if line.refused_place(sky.flock.ledger) is some(place) {
      refuse(edit sky, number, place)
    } else {
      number += 1
    }
  }
}

fn refuse(edit sky: Sky, number: Size, place: Place) {
  proved require number < sky.skeins.size and place < sky.skeins[number].line.size()
  proved require sky.skeins[number].line.is_refused(place, sky.flock.ledger)
  claim sky.has_only_moved_in_bounds(old sky) and has_split(sky, old sky, number, place)

  line = sky.skeins[number].line
  ahead = line.ahead_of(place) else panic("the front bird has nobody to refuse it")
  sky.birds[line.birds[ahead]].begin(:refusing)
  sky.birds[line.birds[place]].begin(:shunned)
  sky.refusals += 1
  break_off(edit sky, number, place)
}

// One bird of the skein looks over its tallies, and leaves for another line if it's been ill used.
pub fn consider_leaving(edit sky: Sky, number: Size) {
  claim sky.has_only_moved_in_bounds(old sky)
  claim identical(sky.skeins, old sky.skeins)
    or sky.birds[sky.skeins[old sky.skeins.size].line.front_bird()].rest_left == 0

  line = sky.skeins[number].line
  place = sky.rng.below(line.size())
  bird = line.birds[place]
  if sky.owes_amends(bird) or sky.birds[bird].is_resting() { return }
  if sky.flock.share_of_strength(bird) > 0.65 or not sky.birds[bird].is_free() { return }
  if line.birds.sum(other => sky.flock.ledger.owed(bird, other)) < grievance { return }
  sky.birds[bird].begin(:leaving)
  drop_out(edit sky, number, place)
}

// Amends only count while they're of help, so a bird that gets no rider tries another line.
pub fn move_on_if_unridden(edit sky: Sky, number: Size) {
  claim sky.has_only_moved_in_bounds(old sky)

  line = sky.skeins[number].line
  if line.size() == 1 or sky.reputations.unridden(line.front_bird()) < patience { return }
  sky.birds[line.front_bird()].begin(:moving_on)
  drop_out(edit sky, number, line.front)
}

// A skein that has grown too long loses the outer part of its longer arm.
pub fn thin_out(edit sky: Sky, number: Size) {
  claim sky.has_only_moved_in_bounds(old sky)

  line = sky.skeins[number].line
  if line.size() <= sky.skeins[number].liked_size(sky.time()) + crowding { return }
  rank = 2 + sky.rng.below(line.size() / 4)
  break_off(
    edit sky,
    number,
    if line.lopsidedness() > 0 { line.front + rank } else { line.front - rank },
  )
}

// A tired bird in a strong wind may lose touch with the one ahead of it.
pub fn tear(edit sky: Sky, number: Size) {
  claim sky.has_only_moved_in_bounds(old sky)

  for place, bird in copy sky.skeins[number].line.birds {
    strain = sky.birds[bird].headwind - sky.flock.share_of_strength(bird) * 0.7
    if place != sky.skeins[number].line.front and strain > 0 and sky.rng.chance(strain * 0.06) {
      break_off(edit sky, number, place)
      return
    }
  }
}

// The bird at this place veers away, with all those behind it.
pub fn break_off(edit sky: Sky, number: Size, place: Place) {
  claim sky.has_only_moved_in_bounds(old sky) and has_split(sky, old sky, number, place)

  side = F32(place - sky.skeins[number].line.front).sign()
  tail = sky.skeins[number].line.cut(place)
  set_off(edit sky, tail, side, aloof_seconds: 9)
}

// The bird at this place goes off by itself, and looks for another line.
fn drop_out(edit sky: Sky, number: Size, place: Place) {
  claim sky.has_only_moved_in_bounds(old sky) and has_split(sky, old sky, number, place)

  side = F32(place - sky.skeins[number].line.front).sign()
  bird = sky.skeins[number].line.remove(place)
  set_off(
    edit sky,
    Line([bird]),
    side,
    aloof_seconds: 2,
    old_companions: sky.skeins[number].line.birds,
  )
}

// Whether the bird that was at this place now heads a new line, and no other line has changed.
spec fn has_split(sky: Sky, before: Sky, number: Size, place: Place) -> Bool {
  sky.skeins.size == before.skeins.size + 1
    and followers_in(sky.skeins) == followers_in(before.skeins) - 1
    and sky.skeins[before.skeins.size].line.front_bird() == before.skeins[number].line.birds[place]
    and every other, skein in before.skeins {
      other == number or identical(sky.skeins[other], skein)
    }
}

fn set_off(
  edit sky: Sky,
  take line: Line,
  side: F32,
  aloof_seconds: Int,
  take old_companions: List<BirdId> = [],
) {
  veer = vec2(-1.6, side * 2.6)
  sky.birds[line.front_bird()].post.velocity += veer
  sky.skeins.push(Skein {
    line,
    whim: F32(sky.rng.float()) * 1000,
    course: veer,
    aloof_until: sky.flock.moment + aloof_seconds * moments_per_second,
    old_companions,
  })
}
