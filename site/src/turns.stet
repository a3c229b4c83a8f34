// Taking turns. A bird that has led its follower for long enough offers to swap places.
import shading { mix, smoothstep, vec2 }
import ./flock { Flock, moments_per_second }
import ./ibis { Ibis, have_kept_in_bounds, have_same_ways }
import ./line { Line, Place }
import ./reputations { Reputations }
import ./tallies { BirdId }

// A bird offers a swap this many moments before a debt would reach its limit.
const notice = 6 * moments_per_second

// A fair bird stops taking help this many moments before its debt would reach its leader's limit.
const tact = 2 * moments_per_second

// A bird that's flying up its line takes the front once it's within this many meters of its mark.
const arrival: F32 = 2

// How much a bird lets its follower owe before it offers a swap. A tired bird asks sooner.
pub fn turn_length(flock: Flock, bird: BirdId) -> Int {
  freshness = smoothstep(0.15, 0.65, flock.share_of_strength(bird))
  (F32(flock.ledger.limit(bird) - notice) * mix(0.3, 1, freshness)).to_int_clamped()
}

pub fn take_turns(edit line: Line, edit birds: [Ibis], flock: Flock, reputations: Reputations) {
  claim is_permutation(line.birds, old line.birds) and have_same_ways(birds, old birds)
  claim have_kept_in_bounds(birds, old birds)

  // A resting bird keeps its place and its post, and neither asks nor is asked.
  claim every place, id in old line.birds {
    if id < birds.size and birds[id].rest_left > 0 {
      line.birds[place] == id and identical(birds[id], (old birds)[id])
    }
  }

  for place in 0..line.size() {
    ahead = line.ahead_of(place) else continue
    (leader, follower) = (line.birds[ahead], line.birds[place])
    if flock.ledger.owed(leader, follower) < turn_length(flock, leader) { continue }
    if ahead == line.front and reputations.owes_turn(birds, leader) { continue }
    if birds[leader].is_resting() or birds[follower].is_resting() { continue }
    if not can_talk(birds[leader], birds[follower]) { continue }
    if birds[follower].is_shirker {
      birds[leader].begin(:asking)
      birds[follower].begin(:ignoring)
    } else {
      swap_places(edit line, edit birds, place, ahead)
    }
  }
}

// A bird that's being ignored goes on asking, and neither of the two has time for anyone else.
fn can_talk(leader: Ibis, follower: Ibis) -> Bool {
  (leader.is_free() or leader.act == :asking) and (follower.is_free() or follower.act == :ignoring)
}

// The bird that moves up goes round the outside of the line, and the other round the inside.
fn swap_places(edit line: Line, edit birds: [Ibis], place: Place, ahead: Place) {
  proved require place < line.size() and ahead < line.size()
  proved require every id, bird in birds {
    bird.rest_left == 0 or (id != line.birds[place] and id != line.birds[ahead])
  }

  (leader, follower) = (line.birds[ahead], line.birds[place])
  outward = vec2(0.7, 0.9 * F32(place - ahead))
  (birds[leader].post, birds[follower].post) = (birds[follower].post, birds[leader].post)
  birds[follower].begin(:moving_up, swerve: outward)
  birds[leader].begin(:dropping_back, swerve: -outward)
  line.trade(place)
}

// Of the birds that owe a turn, the nearest to the front flies up the outside of its arm. It keeps
// its place in the line until it arrives, and then each bird that it has passed drops back by one.
pub fn come_forward(edit line: Line, edit birds: [Ibis], reputations: Reputations) {
  claim is_permutation(line.birds, old line.birds) and have_same_ways(birds, old birds)
  claim have_kept_in_bounds(birds, old birds)

  front_bird = line.front_bird()
  front_post = birds[front_bird].post.at
  id = line.birds
      .filter(bird => reputations.owes_turn(birds, bird) and birds[bird].act != :refusing)
      .min_by(bird => (birds[bird].at - front_post).length_squared())
    else return
  var place: Place = line.birds.find(id) else panic("it's one of this line's birds")
  mark = front_post + vec2(1, if place < line.front { -2 } else { 2 })
  if (birds[id].at - mark).length() > arrival {
    birds[id].begin(:overtaking, swerve: mark - birds[id].post.at)
    return
  }

  birds[id].begin(:moving_up)
  birds[front_bird].begin(:dropping_back)
  while line.ahead_of(place) is some(ahead) {
    passed = line.birds[ahead]
    (birds[passed].post, birds[id].post) = (birds[id].post, birds[passed].post)
    line.trade(place)
    place = ahead
  }
}

// Whether a bird would rather drop out of a wake than run up a debt that it can't yet repay.
pub fn owes_too_much(flock: Flock, leader: BirdId, follower: BirdId) -> Bool {
  flock.ledger.owed(leader, follower) >= flock.ledger.limit(leader) - tact
}

// If one arm is far longer than the other, its first bird takes over the front.
pub fn even_up(edit line: Line, edit birds: [Ibis]) {
  claim line.birds == old line.birds
  claim line.front == old line.front or birds[line.front_bird()].rest_left == 0

  if line.lopsidedness().abs() <= line.size() / 3 { return }
  place = line.evener_front() else return
  (front_bird, successor) = (line.front_bird(), line.birds[place])
  if birds[successor].is_shirker or birds[successor].is_resting() { return }
  if not (birds[front_bird].is_free() and birds[successor].is_free()) { return }

  birds[successor].begin(:moving_up)
  birds[front_bird].begin(:dropping_back)
  line.move_front_to(place)
}
