// How skeins find each other and join up. The smaller one is the guest, and flies to its host.
import shading { Vec2, vec2 }
import ./airspace { Airspace, spacing }
import ./ibis { Ibis }
import ./line { Gap, Line }
import ./sky { Sky }
import ./tallies { BirdId }

// A guest looks this many meters beyond a host's airspace, and falls in once it's this near.
const sight: F32 = 32
const docking_distance: F32 = 4.5

// A guest opens at one of its own gaps to lengthen the host's arms, unless it's a shirker, which
// cuts in at one of the host's.
type Way = lengthen(Gap) | cut_in(Gap)

// A way to join the skein numbered `host`, and how far the guest has left to go.
pub type Berth { pub readonly host: Size, way: Way, approach: Vec2 }

pub fn Berth.is_reached(self) -> Bool { @approach.length() < docking_distance }

// Nobody joins their own line, only a lone bird cuts in, and no shirker comes in to a line that has
// a bird that refuses it or has heard of it.
pub spec fn Berth.suits(self, sky: Sky, guest: Size) -> Bool {
  guest < sky.skeins.size
    and @host < sky.skeins.size
    and @host != guest
    and (@way is :lengthen(_) or sky.skeins[guest].line.size() == 1)
    and every id in sky.skeins[guest].line.birds {
      if id < sky.birds.size and sky.birds[id].is_shirker {
        every member in sky.skeins[@host].line.birds {
          not sky.flock.ledger.refuses(member, id) and not sky.reputations.has_heard(member, id)
        }
      }
    }
}

pub fn nearest_berth(sky: Sky, guest: Size, airspaces: [Airspace]) -> Berth? {
  claim if result is some(berth) { berth.suits(sky, guest) }

  if sky.flock.moment < sky.skeins[guest].aloof_until { return none }
  line = sky.skeins[guest].line

  // A shirker cuts in by itself, so one that has only just turned has to leave its line first.
  if line.size() > 1 and sky.birds[line.front_bird()].is_shirker { return none }

  // A guest's front bird gives up the front, which one that's making amends there mustn't.
  if line.size() > 1 and sky.owes_amends(line.front_bird()) { return none }
  var berths = List<Berth>()
  for host, airspace in airspaces {
    invariant every berth in berths { berth.suits(sky, guest) }

    distance = (airspace.center - airspaces[guest].center).length() - airspace.radius
    if host == guest or distance > sight or not would_join(sky, guest, host) { continue }
    if sky.birds[line.front_bird()].is_shirker {
      add_cuts(edit berths, sky.birds, line.front_bird(), host, sky.skeins[host].line)
    } else {
      add_berths(edit berths, sky.birds, line, host, sky.skeins[host].line)
    }
  }

  berths.min_by(berth => berth.approach.length_squared())
}

fn would_join(sky: Sky, guest_number: Size, host_number: Size) -> Bool {
  (guest, host) = (sky.skeins[guest_number], sky.skeins[host_number])

  // Of two that are the same size only one may chase, or they'd circle each other.
  if (guest.line.size(), guest.whim) >= (host.line.size(), host.whim) { return false }

  // A bird that owes amends needs riders, so it doesn't shun a line for a few old companions in it.
  owes_amends = sky.owes_amends(guest.line.front_bird())
  shuns_host = if owes_amends { guest.shuns_narrowly(host) } else { guest.shuns_broadly(host) }
  if shuns_host or host.shuns_broadly(guest) { return false }
  if sky.birds[host.line.front_bird()].is_shirker { return false }
  if guest.line.birds.any(bird => is_barred(sky, bird, host.line)) { return false }
  guest.line.size() == 1 or guest.line.size() + host.line.size() <= host.liked_size(sky.time())
}

// One bird that refuses a shirker, or has heard of it, is enough to keep it out of a whole line.
fn is_barred(sky: Sky, bird: BirdId, line: Line) -> Bool {
  sky.birds[bird].is_shirker and line.birds.any(member => {
    sky.flock.ledger.refuses(member, bird) or sky.reputations.has_heard(member, bird)
  })
}

// A shirker makes for the middle of an arm, well away from the front.
fn add_cuts(edit berths: List<Berth>, birds: [Ibis], shirker: BirdId, number: Size, host: Line) {
  for gap in [host.front / 2, (host.front + host.size()) / 2 + 1] {
    approach = birds[host.bird_before(gap)].at - birds[shirker].at
    berths.push(Berth { host: number, way: :cut_in(gap), approach })
  }
}

// A guest can hang on to either of the host's tips, or come up between them and open out to both.
fn add_berths(edit berths: List<Berth>, birds: [Ibis], guest: Line, number: Size, host: Line) {
  left = birds[host.birds[0]].at + spacing * vec2(-1, -1)
  right = birds[host.birds[host.size() - 1]].at + spacing * vec2(-1, 1)
  (first, last) = (birds[guest.birds[0]].at, birds[guest.birds[guest.size() - 1]].at)

  // The arm that hangs on is turned round, which would put a resting bird ahead of its leader.
  if not guest.birds[..guest.front].any(id => birds[id].is_resting()) {
    berths.push(Berth { host: number, way: :lengthen(0), approach: right - first })
  }

  if not guest.birds[guest.front + 1..].any(id => birds[id].is_resting()) {
    berths.push(Berth { host: number, way: :lengthen(guest.size()), approach: left - last })
  }

  if guest.size() > 5 {
    approach = left.mix(right, 0.5) - birds[guest.front_bird()].at
    berths.push(Berth { host: number, way: :lengthen(guest.front), approach })
  }
}

// A line can't hurry as a lone bird can, or it would shake its followers out of their wakes.
pub fn Berth.course(self, host_velocity: Vec2, guest_size: Size) -> Vec2 {
  ibis.limited(host_velocity + @approach * 0.7, if guest_size == 1 { 4.5 } else { 3.2 })
}

// The last skein takes the guest's number.
pub fn join(edit sky: Sky, guest: Size, berth: Berth) {
  proved require berth.suits(sky, guest)
  claim sky.has_only_moved_in_bounds(old sky)

  line = copy sky.skeins[guest].line
  edit host = sky.skeins[berth.host]
  host.old_companions.clear()
  match berth.way {
    :lengthen(gap) => host.line.absorb(line, gap)
    :cut_in(gap) => {
      // Its post starts on the line, so the birds behind make room without swinging out to meet it.
      sky.birds[line.front_bird()].post = sky.birds[host.line.bird_before(gap)].post
      host.line.insert(gap, line.front_bird())
    }
  }

  _ = sky.skeins.swap_remove(guest)
}
