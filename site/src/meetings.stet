// How skeins find each other and join up. The smaller one is the guest, and flies to its host.
import shading { Vec2, vec2 }
import ./ibis { Ibis }
import ./line { Gap, Line }
import ./skein { Airspace, Skein, spacing }
import ./sky { Sky }

// A guest looks this many meters beyond a host's airspace, and falls in once it's this near.
const sight: F32 = 32
const docking_distance: F32 = 4.5

// A way to join the skein numbered `host`. The guest opens at `gap`, and has `approach` left to go.
pub data Berth { host: Size, gap: Gap, approach: Vec2 }

pub fn Berth.is_reached(self) -> Bool { @approach.length() < docking_distance }

pub fn nearest_berth(sky: Sky, guest: Size, airspaces: [Airspace]) -> Berth? {
  if sky.flock.moment < sky.skeins[guest].aloof_until { return none }
  var berths = List<Berth>()
  for host, airspace in airspaces {
    distance = (airspace.center - airspaces[guest].center).length() - airspace.radius
    if distance < sight and would_join(sky, guest, host) {
      add_berths(edit berths, sky.birds, sky.skeins[guest].line, host, sky.skeins[host].line)
    }
  }

  berths.min_by(berth => berth.approach.length_squared())
}

fn would_join(sky: Sky, guest_number: Size, host_number: Size) -> Bool {
  (guest, host) = (sky.skeins[guest_number], sky.skeins[host_number])

  // Of two that are the same size only one may chase, or they'd circle each other.
  if (guest.line.size(), guest.whim) >= (host.line.size(), host.whim) { return false }
  if guest.shuns is some(bird) and host.line.birds.has(bird) { return false }
  guest.line.size() == 1 or guest.line.size() + host.line.size() <= host.liked_size(sky.time())
}

// A guest can hang on to either of the host's tips, or come up between them and open out to both.
fn add_berths(edit berths: List<Berth>, birds: [Ibis], guest: Line, number: Size, host: Line) {
  left = birds[host.birds[0]].at + spacing * vec2(-1, -1)
  right = birds[host.birds[host.size() - 1]].at + spacing * vec2(-1, 1)
  (first, last) = (birds[guest.birds[0]].at, birds[guest.birds[guest.size() - 1]].at)
  berths.push(Berth { host: number, gap: 0, approach: right - first })
  berths.push(Berth { host: number, gap: guest.size(), approach: left - last })
  if guest.size() > 5 {
    approach = left.mix(right, 0.5) - birds[guest.leader()].at
    berths.push(Berth { host: number, gap: guest.front, approach })
  }
}

// A line can't hurry as a lone bird can, or it would shake its followers out of their wakes.
pub fn Berth.course(self, host_velocity: Vec2, guest_size: Size) -> Vec2 {
  ibis.limited(host_velocity + @approach * 0.7, if guest_size == 1 { 4.5 } else { 3.2 })
}

// The last skein takes the guest's number.
pub fn join(edit sky: Sky, guest: Size, berth: Berth) {
  line = copy sky.skeins[guest].line
  sky.skeins[berth.host].line.absorb(line, berth.gap)
  sky.skeins[berth.host].shuns = none
  _ = sky.skeins.swap_remove(guest)
}
