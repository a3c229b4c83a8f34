// How skeins keep out of each other's way.
//
// Every left arm runs the same way, and so does every right arm. Along those two directions, an arm
// is a thin box, so it's easy to tell how to untangle two chevrons while still letting them nest.
import shading { Vec2, vec2 }

// How far behind the bird ahead, and how far to its side, the middle of its wake is.
pub const spacing: Vec2 = vec2(1.5, 1)

// Arms try to keep this many birds' spacings apart.
const clearance: F32 = 4.5

type Arm { low: Vec2, high: Vec2 }

pub type Airspace { pub readonly center: Vec2, pub readonly radius: F32, left: Arm, right: Arm }

pub fn Airspace.new(front: Vec2, left_tip: Vec2, right_tip: Vec2) -> Airspace {
  center = front * 0.4 + (left_tip + right_tip) * 0.3
  radius = max((left_tip - center).length(), (right_tip - center).length())
  Airspace { center, radius, left: Arm(front, left_tip), right: Arm(front, right_tip) }
}

fn Arm.new(front: Vec2, tip: Vec2) -> Arm {
  (start, end) = (along_arms(front), along_arms(tip))
  Arm { low: start.min(end), high: start.max(end) }
}

fn along_arms(at: Vec2) -> Vec2 {
  steps = at / spacing
  vec2(steps.x + steps.y, steps.x - steps.y) / 2
}

fn from_along_arms(steps: Vec2) -> Vec2 { vec2(steps.x + steps.y, steps.x - steps.y) * spacing }

// Which way to move to get clear of another skein. The smaller does most of the giving way.
pub fn Airspace.push_from(self, other: Airspace) -> Vec2 {
  (apart, reach) = (@center - other.center, @radius + other.radius + 2 * clearance)
  if apart.length_squared() > reach * reach or @center == other.center { return Vec2.zero() }
  untangling = @left.escape(other.left)
    + @left.escape(other.right)
    + @right.escape(other.left)
    + @right.escape(other.right)
  spreading = apart.normalize_or_zero() * (1 - apart.length() / reach)
  (from_along_arms(untangling) * 0.8 + spreading * 2) * ((other.radius + clearance) / reach)
}

// The shortest move that takes this arm clear of the other.
fn Arm.escape(self, other: Arm) -> Vec2 {
  (forward, back) = (other.high - @low + clearance, @high - other.low + clearance)
  depth = forward.min(back)
  if depth.x <= 0 or depth.y <= 0 { return Vec2.zero() }
  if depth.x < depth.y {
    vec2(if forward.x < back.x { depth.x } else { -depth.x }, 0)
  } else {
    vec2(0, if forward.y < back.y { depth.y } else { -depth.y })
  }
}
