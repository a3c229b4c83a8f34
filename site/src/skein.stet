// A skein is a line of birds that fly together, or one bird by itself.
import shading { Vec2, mix, noise, sin, smoothstep, vec2 }
import ./airspace { Airspace, spacing }
import ./extents { free_range, sky_reach }
import ./ibis { Ibis, moment_seconds }
import ./line { Line, Place }
import ./tallies { BirdId, Ledger }

part proofs/skein

const roaming_speed: F32 = 2.2

pub data Skein {
  line: Line,
  whim: F32,                          // This seeds its wandering, and the size that it likes to be.
  course: Vec2 = Vec2.zero(),         // Its front bird is easing toward this velocity.
  aloof_until: Int = 0,               // It joins no other skein before this moment.
  old_companions: List<BirdId> = [],  // A lone bird has just left the line of these.
}

// How many places this bird has, in all of the lines together.
pub spec fn places_of(skeins: [Skein], bird: BirdId) -> Int {
  skeins.sum(skein => skein.line.birds.count_of(bird))
}

// How many birds are behind another.
pub spec fn followers_in(skeins: [Skein]) -> Int {
  claim result >= 0

  skeins.sum(skein => skein.line.size() - 1)
}

pub spec fn has_each_bird_once(skeins: [Skein], count: Int) -> Bool {
  every bird: BirdId {
    places_of(skeins, bird) == if bird < count { 1 } else { 0 }
  }
}

// No bird is just behind one that refuses it, and no shirker is in front of another bird's line.
pub spec fn Skein.is_settled(self, birds: [Ibis], ledger: Ledger) -> Bool {
  (@line.size() == 1 or not birds[@line.front_bird()].is_shirker)
    and every place in 0..@line.size() { not @line.is_refused(place, ledger) }
}

// This drifts over the minutes, so the skeins never settle into one arrangement.
pub fn Skein.liked_size(self, time: F32) -> Int {
  mix(15, 80, noise(vec2(@whim + 80, time * 0.012)).powi(2)).to_int_clamped()
}

// A lone bird won't go back to the line that it left. Lines split and merge, so in the narrow sense
// that's any line that's mostly made of its old companions.
pub fn Skein.shuns_narrowly(self, other: Skein) -> Bool {
  2 * @old_companions_in(other) > other.line.size()
}

// The broad sense adds any line that has most of them, among however many strangers.
pub fn Skein.shuns_broadly(self, other: Skein) -> Bool {
  2 * @old_companions_in(other) > min(other.line.size(), @old_companions.size)
}

fn Skein.old_companions_in(self, other: Skein) -> Int {
  @old_companions.count(bird => other.line.birds.has(bird))
}

pub fn Skein.airspace(self, birds: [Ibis]) -> Airspace {
  (left_tip, right_tip) = (@line.birds[0], @line.birds[@line.size() - 1])
  Airspace(birds[@line.front_bird()].at, birds[left_tip].at, birds[right_tip].at)
}

// It wanders, keeps clear of the other skeins, and turns back at the edge of the migration.
pub fn Skein.roam(edit self, own: Airspace, others: [Airspace], time: F32) {
  wander = vec2(noise(vec2(@whim, time * 0.06)), noise(vec2(@whim + 40, time * 0.09))) - 0.5
  homeward =
    -own.center.normalize_or_zero() * smoothstep(0.85, 1.25, (own.center / sky_reach).length())
  var clearance = Vec2.zero()
  for other in others { clearance += own.push_from(other) }
  @course = ibis.limited(wander * 1.8 + homeward * 3 + clearance, roaming_speed)
}

// Moves the front bird's post along the course, and then each arm's posts after it. Beyond the free
// range, the way home soon outweighs both the course and the wind.
pub fn Skein.move_posts(self, edit birds: [Ibis], time: F32) {
  urgency = smoothstep(0, 15, @overshoot(birds))
  edit front_bird = birds[@line.front_bird()]
  drift = vec2(front_bird.headwind * -1.6, sin(time * 0.9 + @whim) * 0.5)
  homeward = -front_bird.post.at.normalize_or_zero() * roaming_speed
  wanted = (@course + drift).mix(homeward, urgency)
  front_bird.post.advance(front_bird.post.velocity.mix(wanted, 1.5 * moment_seconds))
  for place in reverse 0..@line.front { @trail(edit birds, place, place + 1, time) }
  for place in @line.front + 1..@line.size() { @trail(edit birds, place, place - 1, time) }
}

// How many meters the line reaches beyond the free range.
fn Skein.overshoot(self, birds: [Ibis]) -> F32 {
  var beyond = Vec2.zero()
  for id in @line.birds { beyond = beyond.max(birds[id].post.at.abs() - free_range) }
  beyond.max_abs_component()
}

fn Skein.trail(self, edit birds: [Ibis], place: Place, ahead: Place, time: F32) {
  // The spacing swells and shrinks a little along the line, which bends its arms.
  swell = sin(F32(place - @line.front) * 0.3 + time * 0.25 + @whim) * 0.2
  bird = birds[@line.birds[place]]
  gap = bird.headwind * 0.5 + (if bird.hangs_back { 2 } else { 0 })
  offset = vec2(-spacing.x - swell - gap, (spacing.y - swell * 0.6) * F32(place - ahead))
  post_ahead = birds[@line.birds[ahead]].post
  birds[@line.birds[place]].post.trail(post_ahead, offset)
}
