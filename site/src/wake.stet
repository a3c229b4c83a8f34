// Where a bird's wake is. Air rises behind and just outside each wingtip, and sinks behind the
// body. Lengths are in whole centimeters. The birds fly toward greater x.

pub const nearest = 50
pub const farthest = 230
pub const innermost = 50
pub const outermost = 160

// How far a bird goes sideways for each 100 that it goes forward.
pub type Slope = Int where -50 <= it <= 50

pub data Pose { x: i32, y: i32, slope: Slope = 0 }

// Whether a bird at `other` is in this one's wake, which trails back along the way that it came.
pub fn Pose.shelters(self, other: Pose) -> Bool {
  // A bird is never in its own wake, in that of one beside or behind it, or in a distant one's.
  claim if result {
    50 <= Int(@x) - other.x <= 230 and (Int(@y) - other.y).abs() <= 275
  }

  // In straight flight, the wake is a box behind each wingtip.
  claim if @slope == 0 {
    result == (50 <= Int(@x) - other.x <= 230 and 50 <= (Int(@y) - other.y).abs() <= 160)
  }

  // At any slope, it's as far to each side of the track that the bird has flown. That's measured
  // here without rounding, so the last centimeter at each edge may go either way.
  spec off_track = hundredths_off_track(self, other)
  claim if result { 49 * 100 < off_track < 161 * 100 }
  claim if 50 <= Int(@x) - other.x <= 230 and 50 * 100 <= off_track <= 160 * 100 { result }

  behind = Int(@x) - other.x
  if not (nearest <= behind <= farthest) { return false }
  aside = Int(other.y) - @y + behind * @slope / 100
  innermost <= aside.abs() <= outermost
}

// How far `other` is to the side of the straight track that brought `bird` here, in hundredths of a
// centimeter.
spec fn hundredths_off_track(bird: Pose, other: Pose) -> Int {
  track_y = 100 * Int(bird.y) + bird.slope * (Int(other.x) - bird.x)
  (100 * Int(other.y) - track_y).abs()
}

test "a bird that veers leaves its wake along the way that it came" {
  veering = Pose { x: 0, y: 0, slope: 50 }
  expect veering.shelters(Pose { x: -200, y: 0 })
  expect veering.shelters(Pose { x: -200, y: -200 })
  expect not veering.shelters(Pose { x: -200, y: -100 })
  expect not veering.shelters(Pose { x: -200, y: 100 })
}
