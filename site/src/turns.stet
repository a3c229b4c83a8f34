// Taking turns. A turn is the spell for which a bird leads its follower before it offers to swap.
import shading { mix, smoothstep, vec2 }
import ./flock { Flock, moments_per_second }
import ./ibis { Ibis, have_kept_in_bounds, have_same_shirkers_and_rests }
import ./line { Line, Place }
import ./reputations { Reputations }
import ./tallies { BirdId }

// A bird offers a swap this many moments before a debt would reach its limit.
const notice = 6 * moments_per_second

// A fair bird stops taking help this many moments before its debt would reach its leader's limit.
const tact = 2 * moments_per_second

// How much a bird lets its follower owe before it offers a swap. A tired bird asks sooner.
pub fn turn_length(flock: Flock, bird: BirdId) -> Int {
  freshness = smoothstep(0.15, 0.65, flock.share_of_strength(bird))
  (F32(flock.ledger.limit(bird) - notice) * mix(0.3, 1, freshness)).to_int_clamped()
}

pub fn take_turns(edit line: Line, edit birds: [Ibis], flock: Flock, reputations: Reputations) {
  claim is_permutation(line.birds, old line.birds)
    and have_same_shirkers_and_rests(birds, old birds)
  claim have_kept_in_bounds(birds, old birds)

  // A resting bird keeps its place and its post, and neither asks nor is asked.
  claim every place, id in old line.birds {
    if id < birds.size and birds[id].rest_left > 0 {
      line.birds[place] == id and identical(birds[id], (old birds)[id])
    }
  }

  for place in 0..line.size() {
    ahead = line.ahead_of(place) else continue
    (leader, follower) = (line.birds[ahead], line.birds[place])
    if flock.ledger.owed(leader, follower) < turn_length(flock, leader) { continue }
    if ahead == line.front and reputations.owes_amends(birds, leader) { continue }
    if birds[leader].is_resting() or birds[follower].is_resting() { continue }
    if not can_talk(birds[leader], birds[follower]) { continue }
    if birds[follower].is_shirker {
      birds[leader].begin(:asking)
      birds[follower].begin(:ignoring)
    } else {
      swap_places(edit line, edit birds, place, ahead)
    }
  }
}

// A bird that's being ignored goes on asking, and neither of the two has time for anyone else.
fn can_talk(leader: Ibis, follower: Ibis) -> Bool {
  (leader.is_free() or leader.act == :asking) and (follower.is_free() or follower.act == :ignoring)
}

// The bird that moves up goes round the outside of the line, and the other round the inside.
fn swap_places(edit line: Line, edit birds: [Ibis], place: Place, ahead: Place) {
  proved require place < line.size() and ahead < line.size()
  proved require every id, bird in birds {
    bird.rest_left == 0 or (id != line.birds[place] and id != line.birds[ahead])
  }

  (leader, follower) = (line.birds[ahead], line.birds[place])
  outward = vec2(0.7, 0.9 * F32(place - ahead))
  (birds[leader].post, birds[follower].post) = (birds[follower].post, birds[leader].post)
  birds[follower].begin(:moving_up, swerve: outward)
  birds[leader].begin(:dropping_back, swerve: -outward)
  line.trade(place)
}

// Whether a bird would rather drop out of a wake than run up a debt that it can't yet repay.
pub fn owes_too_much(flock: Flock, leader: BirdId, follower: BirdId) -> Bool {
  flock.ledger.owed(leader, follower) >= flock.ledger.limit(leader) - tact
}

// If one arm is far longer than the other, its first bird takes over the front.
pub fn even_up(edit line: Line, edit birds: [Ibis]) {
  claim line.birds == old line.birds
  claim line.front == old line.front or birds[line.front_bird()].rest_left == 0

  if line.lopsidedness().abs() <= line.size() / 3 { return }
  place = line.evener_front() else return
  (front_bird, successor) = (line.front_bird(), line.birds[place])
  if birds[successor].is_shirker or birds[successor].is_resting() { return }
  if not (birds[front_bird].is_free() and birds[successor].is_free()) { return }

  birds[successor].begin(:moving_up)
  birds[front_bird].begin(:dropping_back)
  line.move_front_to(place)
}
