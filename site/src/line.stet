// The order of the birds in one formation, from the tip of its left arm to the tip of its right.
// Each bird follows its leader, which is its neighbor on the side toward the front. So a line whose
// front bird is in the middle is a chevron, and one whose front bird is at an end is an echelon.
import ./tallies { BirdId, Ledger }

// A position in a line.
pub type Place = Size

// A position between two places, or beyond a tip. Gap n comes just before place n.
pub type Gap = Size

pub type Line { pub readonly birds: List<BirdId>, pub readonly front: Place }
  where front < birds.size

pub fn Line.new(take birds: List<BirdId>, front: Place = 0) -> Line {
  require front < birds.size

  Line { birds, front }
}

pub fn Line.size(self) -> Size { @birds.size }

pub fn Line.front_bird(self) -> BirdId { @birds[@front] }

// The place that this one follows.
pub fn Line.ahead_of(self, place: Place) -> Place? {
  require place < @size()
  claim (result is none) == (place == @front)
  claim if result is some(ahead) {
    (ahead - place).abs() == 1 and (ahead - @front).abs() < (place - @front).abs()
  }

  if place < @front { place + 1 } else if place > @front { place - 1 } else { none }
}

// The bird that the one at this place follows.
pub spec fn Line.bird_ahead_of(self, place: Place) -> BirdId? {
  if place < @front { @birds[place + 1] } else if place > @front { @birds[place - 1] } else { none }
}

// The bird that a newcomer in this gap would follow.
pub fn Line.bird_before(self, gap: Gap) -> BirdId {
  @birds[if gap <= @front { gap } else { gap - 1 }]
}

// The first place whose bird is refused by the one ahead of it.
pub fn Line.refused_place(self, ledger: Ledger) -> Place? {
  claim if result is some(place) {
    place < @size() and @is_refused(place, ledger)
  } else {
    every place in 0..@size() { not @is_refused(place, ledger) }
  }

  for place, bird in @birds {
    if @ahead_of(place) is some(ahead) and ledger.refuses(@birds[ahead], bird) { return place }
  }

  none
}

pub spec fn Line.is_refused(self, place: Place, ledger: Ledger) -> Bool {
  @ahead_of(place) is some(ahead) and ledger.refuses(@birds[ahead], @birds[place])
}

// The bird at this place changes places with the one ahead of it.
pub fn Line.trade(edit self, place: Place) {
  require place < @size()
  claim is_permutation(@birds, old @birds) and @front == old @front

  if @ahead_of(place) is some(ahead) { @birds.swap(place, ahead) }
}

// The bird at this place leaves, at the head of all those behind it.
pub fn Line.cut(edit self, place: Place) -> Line {
  require place < @size() and place != @front
  claim result.birds + @birds == old @birds or @birds + result.birds == old @birds
  claim result.front_bird() == (old @birds)[place] and @front_bird() == old @front_bird()

  if place > @front {
    tail = Line(@birds[place..])
    @birds.truncate(place)
    return tail
  }

  tail = Line(@birds[..=place], front: place)
  @front -= place + 1
  @birds.remove_range(0, place + 1)
  tail
}

// One bird leaves, and the rest close up. If it was in front, the longer arm takes over.
pub fn Line.remove(edit self, place: Place) -> BirdId {
  require place < @size() and @size() > 1
  claim result == (old @birds)[place]
  claim @birds == (old @birds)[..place] + (old @birds)[place + 1..]

  if place < @front or (place == @front and @lopsidedness() < 0) { @front -= 1 }
  @birds.remove(place)
}

pub fn Line.insert(edit self, gap: Gap, bird: BirdId) {
  require gap <= @size()
  claim @birds == (old @birds)[..gap] + [bird] + (old @birds)[gap..]
  claim @front_bird() == old @front_bird()

  @birds.insert(gap, bird)
  if gap <= @front { @front += 1 }
}

// Another line opens at a gap, and its two parts lengthen this one's arms.
pub fn Line.absorb(edit self, other: Line, gap: Gap) {
  require gap <= other.size()
  claim is_permutation(@birds, old @birds + other.birds) and @front_bird() == old @front_bird()

  self = Line(other.birds[..gap] + @birds + other.birds[gap..], front: @front + gap)
}

// How many more birds the right arm has than the left.
pub fn Line.lopsidedness(self) -> Int { @size() - 1 - 2 * @front }

// The place beside the front, on the longer arm. A front there would even the arms up.
pub fn Line.evener_front(self) -> Place? {
  claim if result is some(place) { place < @size() }

  if @lopsidedness() > 1 { @front + 1 } else if @lopsidedness() < -1 { @front - 1 } else { none }
}

pub fn Line.move_front_to(edit self, place: Place) {
  require place < @size()
  claim @birds == old @birds and @front == place

  @front = place
}
