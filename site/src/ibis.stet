// One bird's body, and how it moves. Places are in meters, and are measured from the middle of the
// migration, which travels toward greater x. So a bird that keeps pace with the rest has no
// velocity.
import math { tau }
import shading { Vec2, vec2 }
import ./extents { bounds }
import ./flock { Flight }
import ./tallies { BirdId }
import ./wake { Pose }

part proofs/ibis

pub const moment_seconds: F32 = 1.0 / F32(flock.moments_per_second)

// How fast the migration moves through the air, in meters a second.
const airspeed: F32 = 9
const top_speed: F32 = 6

// A rest lasts this many moments.
pub const full_rest = 10 * flock.moments_per_second

pub type RestLeft = Int where 0 <= it <= full_rest

// The spot in a formation that a bird tries to keep to. Posts follow each other and birds follow
// posts, so two birds can trade places without dragging the rest of their line about.
pub data Post { at: Vec2, velocity: Vec2 = Vec2.zero() }

// What a bird is busy with, and for how many seconds. `amends.come_forward` begins `overtaking`
// again in each moment, so that only has to last into the next, to keep the bird out of any swap.
pub table Act   | seconds: F32 {
  cruising      | 0
  moving_up     | 2
  dropping_back | 2
  asking        | 0.5
  ignoring      | 0.5
  refusing      | 2.5
  shunned       | 2.5
  leaving       | 3
  overtaking    | 0.1
  moving_on     | 3
}

// A bird's `leader` is the one just ahead of it in its line, whose wake it tries to ride. The
// line's front bird has none.
pub data Ibis {
  at: Vec2,
  velocity: Vec2 = Vec2.zero(),
  post: Post,
  swerve: Vec2 = Vec2.zero(),  // It aims this far from its post, to get round another bird.
  wingbeat: F32 = 0,           // This is the angle that the wings have reached in their cycle.
  act: Act = :cruising,
  act_left: F32 = 0,
  leader: BirdId? = none,
  hangs_back: Bool = false,
  is_shirker: Bool = false,
  rest_left: RestLeft = 0,
  headwind: F32 = 0,
}

pub fn Ibis.new(at: Vec2, wingbeat: F32 = 0) -> Ibis { Ibis { at, post: Post { at }, wingbeat } }

pub spec fn have_same_shirkers_and_rests(birds: [Ibis], others: [Ibis]) -> Bool {
  birds.size == others.size and every id in 0..birds.size {
    birds[id].is_shirker == others[id].is_shirker and birds[id].rest_left == others[id].rest_left
  }
}

// Each bird has the same leader, and takes or spurns its wake as before.
pub spec fn follow_alike(birds: [Ibis], others: [Ibis]) -> Bool {
  birds.size == others.size and every id in 0..birds.size {
    birds[id].leader == others[id].leader and birds[id].hangs_back == others[id].hangs_back
  }
}

pub spec fn have_kept_in_bounds(birds: [Ibis], before: [Ibis]) -> Bool {
  birds.size == before.size and every id in 0..birds.size {
    if before[id].is_in_bounds() { birds[id].is_in_bounds() }
  }
}

spec fn Ibis.is_in_bounds(self) -> Bool { @at.x.abs() <= 380 and @at.y.abs() <= 280 }

// A post takes up only half of its leader's velocity at once, so a swing ripples down the line.
pub fn Post.trail(edit self, ahead: Post, offset: Vec2) {
  @advance(limited(ahead.velocity * 0.5 + (ahead.at + offset - @at) * 3, top_speed - 1))
}

pub fn Post.advance(edit self, velocity: Vec2) {
  @velocity = velocity
  @at += velocity * moment_seconds
}

pub fn Ibis.place_before(self, seconds: F32) -> Vec2 { @at - @velocity * seconds }

pub fn Ibis.is_free(self) -> Bool { @act == :cruising }

pub fn Ibis.is_resting(self) -> Bool { @rest_left > 0 }

pub fn Ibis.begin(edit self, act: Act, swerve: Vec2 = Vec2.zero()) {
  (@act, @act_left, @swerve) = (act, act.seconds, swerve)
}

// `gust` is how far the wind is throwing it off its post just now.
pub fn Ibis.fly(edit self, gust: Vec2 = Vec2.zero()) {
  @act_left = max(@act_left - moment_seconds, 0)
  if @act_left == 0 { @act = :cruising }

  // A swerve fades, but an overtaking bird's is the whole way from its post to its mark. If that
  // faded before it was flown, a bird from far back would stall short of the front.
  if @act != :overtaking { @swerve *= 1 - 2 * moment_seconds }

  wanted = limited(@post.velocity + (@post.at + @swerve + gust - @at) * 1.7, top_speed)
  @velocity = @velocity.mix(wanted, 7 * moment_seconds)

  // Its line turns back well before the bounds, so they only stop a bird that's flung at them.
  next = @at + @velocity * moment_seconds
  if not may_move(@at.x, next.x, bounds.x) { @velocity.x = 0 }
  if not may_move(@at.y, next.y, bounds.y) { @velocity.y = 0 }
  @at += @velocity * moment_seconds
}

// Whether a move along one axis keeps to its bound. Tests put some birds beyond it, and those may
// go no farther out, but aren't held still. This asks what's allowed, rather than what isn't, so
// that a NaN fails it too, and the proof of the bounds needn't rule one out.
fn may_move(from: F32, to: F32, bound: F32) -> Bool { to.abs() <= max(bound, from.abs()) }

// A bird that has no wake to ride beats its wings faster.
pub fn beats_a_second(is_helped: Bool) -> F32 {
  if is_helped { 1.3 } else { 2.6 }
}

pub fn Ibis.flap(edit self, is_helped: Bool) {
  @wingbeat += beats_a_second(is_helped) * F32(tau) * moment_seconds
  if @wingbeat > F32(tau) { @wingbeat -= F32(tau) }
}

// How far it goes sideways for each meter that it goes forward through the air.
pub fn Ibis.slope(self) -> F32 { (@velocity.y / (airspeed + @velocity.x)).clamp(-0.5, 0.5) }

// A bird that hangs back is spurning its leader's wake, even while it's still drifting out of it.
pub fn Ibis.flight(self) -> Flight {
  claim result.pose == @pose()
  claim if 0 <= @headwind <= 1 {
    (F64(result.headwind) - F64(@headwind) * 100.0).abs() <= 1.01
  }

  Flight {
    pose: @pose(),
    following: if @hangs_back { none } else { @leader },
    headwind: (@headwind * 100).to_int_clamped(0, 100),
  }
}

pub fn Ibis.pose(self) -> Pose {
  // The rules see a bird where it is, to about a centimeter.
  claim if @is_within_proofs() {
    (F64(result.x) - F64(@at.x) * 100.0).abs() <= 1.1
      and (F64(result.y) - F64(@at.y) * 100.0).abs() <= 1.1
  }

  // They see it heading the way that it moves through the air, to about one part in 100.
  claim if @is_within_proofs() { (F64(result.slope) - @true_slope() * 100.0).abs() <= 1.01 }

  Pose {
    x: centimeters(@at.x),
    y: centimeters(@at.y),
    slope: (@slope() * 100).to_int_clamped(-50, 50),
  }
}

// This is the wake in meters, between two bodies. The rules get it right to 10 cm at its edges.
pub proof fn wakes_lie_behind_wingtips(giver: Ibis, rider: Ibis) {
  require giver.is_within_proofs() and rider.is_within_proofs()

  spec behind = F64(giver.at.x) - F64(rider.at.x)
  spec aside = (F64(rider.at.y) - F64(giver.at.y) + behind * giver.true_slope()).abs()
  spec is_sheltered = giver.pose().shelters(rider.pose())

  claim if is_sheltered { 0.4 <= behind <= 2.4 and 0.4 <= aside <= 1.7 }
  claim if 0.6 <= behind <= 2.2 and 0.6 <= aside <= 1.5 { is_sheltered }

  spec front = giver.pose()
  spec back = rider.pose()
  spec whole_behind = Int(front.x) - back.x
  spec whole_across = Int(back.y) - front.y
  spec across = F64(rider.at.y) - F64(giver.at.y)
  prove (F64(whole_behind) - behind * 100.0).abs() <= 2.3
  prove (F64(whole_across) - across * 100.0).abs() <= 2.3
  prove -0.5 <= giver.true_slope() <= 0.5
  if 0 <= whole_behind <= 300 {
    products_are_close(whole_behind, front.slope, behind, giver.true_slope())
    sums_are_close(whole_across, whole_behind * front.slope, across, behind * giver.true_slope())
  }
}

// The places and speeds that the proofs about wakes cover, which are well beyond a bird's `bounds`
// and a little beyond its `top_speed`.
spec fn Ibis.is_within_proofs(self) -> Bool {
  @at.x.abs() <= 9000 and @at.y.abs() <= 9000 and @velocity.x.abs() <= 7 and @velocity.y.abs() <= 7
}

// The slope of the bird's track through the air, in which the migration makes 9 meters a second.
spec fn Ibis.true_slope(self) -> F64 {
  (F64(@velocity.y) / (9.0 + F64(@velocity.x))).clamp(-0.5, 0.5)
}

fn centimeters(meters: F32) -> i32 { i32((meters * 100).to_int_clamped(-1_000_000, 1_000_000)) }

pub fn limited(velocity: Vec2, speed: F32) -> Vec2 {
  length = velocity.length()
  if length > speed { velocity * (speed / length) } else { velocity }
}

test "a bird flies to its post and settles there" {
  var ibis = Ibis(vec2(0, 0))
  ibis.post.at = vec2(8, -5)
  for _ in 0..5 * flock.moments_per_second { ibis.fly() }
  expect (ibis.at - ibis.post.at).length() < 0.05
}

test "a bird whose post is beyond the bounds stops at them" {
  var ibis = Ibis(vec2(-375, 275))
  ibis.post.at = vec2(-400, 300)
  for _ in 0..5 * flock.moments_per_second { ibis.fly() }
  expect -380 <= ibis.at.x < -379.9 and 279.9 < ibis.at.y <= 280
}

test "a bird that's beyond the bounds can come back, but goes no farther out" {
  var ibis = Ibis(vec2(400, 300))
  ibis.post.at = vec2(370, 310)
  for _ in 0..5 * flock.moments_per_second { ibis.fly() }
  expect ibis.at.x < 380 and ibis.at.y == 300
}

expect Ibis(vec2(1.5, -2.25)).pose() == Pose { x: 150, y: -225 }
expect Ibis { ..Ibis(vec2(0, 0)), velocity: vec2(-1, 2) }.pose().slope == 25
expect Ibis { ..Ibis(vec2(0, 0)), velocity: vec2(-4, -4) }.pose().slope == -50
