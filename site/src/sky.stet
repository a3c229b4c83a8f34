// The whole migration, which moves on one moment at a time.
import random
import shading { Vec2, direction, noise, sqrt, vec2 }
import ./airspace { spacing }
import ./amends
import ./flock { Flock, has_recorded, moments_per_second, strength_after }
import ./ibis { Ibis, have_kept_in_bounds, have_same_leaders, have_same_ways, moment_seconds }
import ./line { Line }
import ./meetings
import ./partings
import ./reputations { Reputations }
import ./rests
import ./shirkers
import ./skein { Skein, has_each_bird_once, places_of, sky_reach }
import ./tallies { BirdId, Ledger, Tally }
import ./turns
import ./wind { Wind }

part proofs/sky

pub const bird_count = 2400

const shortest_limit = 15 * moments_per_second
const longest_limit = 24 * moments_per_second
const moments_between_tellings = 20

// `birds` and the lists in `flock` and `reputations` are in the same order.
pub data Sky {
  flock: Flock,
  reputations: Reputations,
  birds: List<Ibis>,
  skeins: List<Skein>,
  rng: random.Rng,
  wind: Wind = Wind(),
  refusals: Int = 0,
}

// Every bird has one place in one line, and the lines have nobody else.
pub spec fn Sky.is_whole(self) -> Bool {
  @flock.size() == @birds.size
    and @reputations.size() == @birds.size
    and has_each_bird_once(@skeins, @birds.size)
}

pub spec fn Sky.has_limits_of_15_to_24_seconds(self) -> Bool {
  every bird in 0..@flock.size() {
    15 * moments_per_second <= @flock.ledger.limit(bird) <= 24 * moments_per_second
  }
}

pub spec fn Sky.is_settled(self, ledger: Ledger) -> Bool {
  every skein in @skeins { skein.is_settled(@birds, ledger) }
}

// Only a fair bird that owes no amends, and isn't hanging back, in front or alone, may rest.
pub spec fn Sky.allows_rest(self, bird: BirdId) -> Bool {
  not @birds[bird].is_shirker
    and not @birds[bird].hangs_back
    and not @reputations.has_bad_name(bird)
    and every skein in @skeins { skein.line.birds[skein.line.front] != bird }
}

pub spec fn Sky.has_no_rests(self) -> Bool {
  every bird in @birds { bird.rest_left == 0 }
}

// Each bird's leader is its neighbor toward the front of its line.
spec fn follow_their_lines(birds: [Ibis], skeins: [Skein]) -> Bool {
  every skein in skeins {
    every place, id in skein.line.birds { birds[id].leader == skein.line.bird_ahead_of(place) }
  }
}

// A bird hangs back just when it's fair, and its debt is within 2 seconds of its leader's limit.
spec fn hangs_back_when_due(bird: Ibis, id: BirdId, ledger: Ledger) -> Bool {
  leader = bird.leader else return not bird.hangs_back
  tally = ledger.tally(leader, id)
  room = ledger.limit(leader) - (tally.given - tally.received)
  bird.hangs_back == (not bird.is_shirker and room <= 2 * moments_per_second)
}

// Whether the same birds are in lines as `before`, with the same strengths, tallies, names and
// ways, and none has left the bounds.
pub spec fn Sky.is_regrouping_of(self, before: Sky) -> Bool {
  identical(@flock, before.flock)
    and identical(@reputations, before.reputations)
    and have_same_ways(@birds, before.birds)
    and have_kept_in_bounds(@birds, before.birds)
    and every bird: BirdId { places_of(@skeins, bird) == places_of(before.skeins, bird) }
}

// A sky of chevrons of many sizes, which are spread like the seeds of a sunflower.
pub fn Sky.new(seed: Int, count: Size = bird_count) -> Sky {
  claim result.is_whole() and result.has_limits_of_15_to_24_seconds() and result.has_no_rests()

  var rng = random.stream(seed, 1), chevrons = List<(Size, Vec2)>(), placed = 0
  while placed < count {
    size = Size(min(5 + rng.below(18) + rng.below(6) * rng.below(9), count - placed))
    outward = sqrt(F32(placed) / F32(bird_count))
    chevrons.push((size, direction(F32(chevrons.size) * golden_angle) * sky_reach * outward))
    placed += size
  }

  // They keep to themselves at first, or they'd all be merging at once as the viewer arrives.
  var sky = Sky.of(seed, chevrons)
  for edit skein in sky.skeins { skein.aloof_until = rng.between(11, 30) * moments_per_second }
  sky
}

// A sky of chevrons that have these sizes and centers. Each bird has a limit of its own.
pub fn Sky.of(seed: Int, chevrons: [(Size, Vec2)]) -> Sky {
  claim result.is_whole() and result.has_limits_of_15_to_24_seconds() and result.has_no_rests()

  var rng = random.new(seed), birds = List<Ibis>(), skeins = List<Skein>()
  for (size, center) in chevrons {
    invariant has_each_bird_once(skeins, birds.size) and every bird in birds { bird.rest_left == 0 }

    line = add_chevron(edit birds, size, center)
    skeins.push(Skein { line, whim: F32(rng.float()) * 1000 })
  }

  limits: List<Size> = List.filled_by(birds.size, _ => rng.between(shortest_limit, longest_limit))
  Sky {
    flock: Flock(limits, flock.full_strength * 4 / 5),
    reputations: Reputations(birds.size),
    birds,
    skeins,
    rng,
  }
}

// Turning by this much each time spreads points evenly round a center.
pub const golden_angle: F32 = 2.4

fn add_chevron(edit birds: List<Ibis>, size: Size, center: Vec2) -> Line {
  claim birds.size == old birds.size + size
  claim every bird: BirdId {
    result.birds.count_of(bird) == Int(old birds.size <= bird < birds.size)
  }

  (first, front) = (birds.size, size / 2)
  for place in 0..size {
    rank = F32(place - front)
    at = center + vec2(F32(size) * 0.3 - rank.abs(), rank) * spacing
    birds.push(Ibis(at, wingbeat: rank.abs() * 0.7 % 6))
  }

  ids: List<BirdId> = List.filled_by(size, place => first + place)
  prove every bird: BirdId { ids.count_of(bird) == Int(first <= bird < first + size) } by {
    counts_up(ids, first, bird)
  }

  Line(ids, front)
}

pub fn Sky.time(self) -> F32 { F32(@flock.moment) * moment_seconds }

// Whether this one is due now, when each of many things is to be done once in `period` moments.
pub fn Sky.is_due(self, number: Int, period: Int) -> Bool { (@flock.moment + number) % period == 0 }

pub fn Sky.ids(self) -> List<BirdId> { List.filled_by(@birds.size, id => id) }

pub fn Sky.owes_amends(self, bird: BirdId) -> Bool { @reputations.owes_amends(@birds, bird) }

pub fn Sky.nearest_bird(self, at: Vec2, is_wanted: fn(Ibis) -> Bool) -> BirdId? {
  @ids().filter(id => is_wanted(@birds[id])).min_by(id => (@birds[id].at - at).length_squared())
}

pub fn Sky.step(edit self) {
  proved require @is_whole()
  spec before = old @flock

  claim @is_whole() and @birds.size == old @birds.size and @flock.moment == before.moment + 1
  claim every bird in 0..@birds.size { @flock.ledger.limit(bird) == before.ledger.limit(bird) }

  // However the wind blows, no bird leaves the part of the sky where a drag can reach it.
  claim have_kept_in_bounds(@birds, old @birds)

  // A grudge that was held when this moment began has broken its line by now.
  claim @is_settled(before.ledger) and follow_their_lines(@birds, @skeins)
  claim every id, bird in @birds { hangs_back_when_due(bird, id, before.ledger) }

  // So nobody goes on leading such a debtor, and only a shirker ever becomes one.
  claim every id, bird in @birds {
    every other in 0..@birds.size {
      if before.ledger.refuses(other, id) {
        bird.leader != some(other)
      } else {
        bird.is_shirker or not @flock.ledger.refuses(other, id)
      }
    }
  }

  // A grudge begins as a debt passes the limit, and lasts until none of the debt is left.
  claim every id in 0..@birds.size {
    every other in 0..@birds.size {
      was = before.ledger.tally(id, other)
      given = was.given + Int(@flock.helpers[other] == some(id))
      received = was.received + Int(@flock.helpers[id] == some(other))
      @flock.ledger.refuses(id, other) == before.ledger.would_refuse(id, other, given - received)
    }
  }

  // The rules go easier on a shirker's debts, so a step mustn't be able to make one.
  claim every id, bird in @birds { not bird.is_shirker or (old @birds)[id].is_shirker }

  // A rest runs down by one moment, and ends early just if its bird may no longer rest.
  claim every id, bird in @birds {
    bird.rest_left == if @allows_rest(id) { max((old @birds)[id].rest_left - 1, 0) } else { 0 }
  }

  // No moment ends with a bird both resting and hanging back, when it could neither ride nor swap.
  claim every bird in @birds { bird.rest_left == 0 or not bird.hangs_back }

  // A bird is helped exactly when its body is in its leader's wake, and it isn't hanging back.
  claim every id, bird in @birds {
    every giver in 0..@birds.size {
      (@flock.helpers[id] == some(giver))
        == (bird.leader == some(giver)
          and not bird.hangs_back
          and @birds[giver].pose().shelters(bird.pose()))
    }
  }

  // Only that help saves it any effort.
  claim every id, bird in @birds {
    is_helped = any giver in 0..@birds.size { @flock.helpers[id] == some(giver) }
    @flock.strengths[id] == strength_after(before.strengths[id], bird.flight().headwind, is_helped)
  }

  // Each tally grows by just this moment's help, unless it's no grudge and is forgotten whole.
  claim every id in 0..@birds.size {
    every other in 0..@birds.size {
      (was, tally) = (before.ledger.tally(id, other), @flock.ledger.tally(id, other))
      given = was.given + Int(@flock.helpers[other] == some(id))
      received = was.received + Int(@flock.helpers[id] == some(other))
      is_ordinary = not before.ledger.would_refuse(id, other, given - received)
        and not before.ledger.would_refuse(other, id, received - given)
      (tally.given == given and tally.received == received) or (is_ordinary and tally == Tally {})
    }
  }

  // Once this moment's help is written down, a tally goes only if one of its birds makes room.
  claim any written: Ledger {
    written.size() == @birds.size
      and has_recorded(before.ledger, written, @flock.helpers, @birds.size, @flock.moment)
      and has_only_made_room(@flock, written, @birds.size)
  }

  @wind.make_weather(@time())
  @wind.step()
  @steer()
  @reorder_lines()
  @part()
  @assign_leaders()
  @move_birds()
  @flock.fly(@birds.map(bird => bird.flight()))
  @forget()
  @flap_or_give_in()
  @update_reputations()
  rests.count_down(edit self)
}

// Telling comes first, since a bird only tells what it had heard before this moment.
fn Sky.update_reputations(edit self) {
  if @flock.moment % moments_between_tellings == 0 { @reputations.spread(@birds) }
  @reputations.note_grudges(@flock)
  @reputations.count_amends(@birds, @flock.helpers)
}

// A bird makes room once in five seconds, if it then has more than 12 ordinary tallies.
spec fn makes_room(ledger: Ledger, bird: BirdId, moment: Int) -> Bool {
  (moment + bird) % (5 * moments_per_second) == 0 and ledger.ordinary_count(bird) > 12
}

// Whether every tally is as it was `before`, but those that the first `count` birds gave up.
spec fn has_only_made_room(flock: Flock, before: Ledger, count: Int) -> Bool {
  flock.ledger.size() == before.size() and every a in 0..before.size() {
    every b in 0..before.size() {
      flock.ledger.tally(a, b) == before.tally(a, b)
        or (a < count and has_given_up(flock, before, a, b))
        or (b < count and has_given_up(flock, before, b, a))
    }
  }
}

// Whether the bird was making room, and this is the one companion that it could forget. The other
// ordinary ones that it still has were seen no longer ago, and any that it hasn't were making room.
spec fn has_given_up(flock: Flock, before: Ledger, bird: BirdId, companion: BirdId) -> Bool {
  bird < before.size()
    and flock.ledger.size() == before.size()
    and makes_room(before, bird, flock.moment)
    and every other in 0..before.size() {
      tally = before.tally(bird, other)
      if other == companion or tally == Tally {} or tally.is_grudge {
        true
      } else if flock.ledger.tally(bird, other) == tally {
        before.tally(bird, companion).last_moment <= tally.last_moment
      } else {
        makes_room(before, other, flock.moment)
      }
    }
}

fn Sky.forget(edit self) {
  proved require @is_whole()
  claim has_only_made_room(@flock, old @flock.ledger, @birds.size)
  claim @flock.ledger.has_only_forgotten(old @flock.ledger)
  claim @flock.strengths == old @flock.strengths and @flock.helpers == old @flock.helpers
  claim @flock.moment == old @flock.moment
  claim identical(self, Sky { ..old self, flock: @flock })

  for id in 0..@birds.size {
    // No tally has been rewritten, and no time has passed.
    invariant @flock.ledger.has_only_forgotten(old @flock.ledger)
      and @flock.moment == old @flock.moment

    // Only the birds so far have given one up.
    invariant has_only_made_room(@flock, old @flock.ledger, id)
    invariant every bird in 0..@birds.size {
      @flock.ledger.ordinary_count(bird) <= (old @flock.ledger).ordinary_count(bird)
    }

    spec was = @flock
    if @is_due(id, 5 * moments_per_second) { @flock.make_room(id) }
    proof next_bird_makes_room(old @flock.ledger, was, @flock, id)
  }
}

// Nothing moves here, so the birds stay where the rules saw them.
fn Sky.flap_or_give_in(edit self) {
  claim identical(self, Sky { ..old self, birds: @birds }) and have_stayed_put(@birds, old @birds)

  for id in 0..@birds.size {
    @birds[id].flap(@flock.helpers[id] is not none)
    if @birds[id].is_shirker { shirkers.give_in_if_spent(edit self, id) }
  }
}

// Whether all that has changed is the birds' wings, and that some who follow nobody now play fair.
spec fn have_stayed_put(birds: [Ibis], before: [Ibis]) -> Bool {
  birds.size == before.size and every id, was in before {
    bird = birds[id]
    identical(bird, Ibis { ..was, wingbeat: bird.wingbeat, is_shirker: bird.is_shirker })
      and (bird.is_shirker == was.is_shirker or (was.is_shirker and was.leader is none))
  }
}

fn Sky.reorder_lines(edit self) {
  claim @is_regrouping_of(old self)

  for number in 0..@skeins.size {
    // This line is about to break, and a swap mustn't smooth that over.
    if @skeins[number].line.refused_place(@flock.ledger) is not none { continue }
    turns.take_turns(edit @skeins[number].line, edit @birds, @flock, @reputations)
    if @owes_amends(@skeins[number].line.front_bird()) { continue }
    amends.come_forward(edit @skeins[number].line, edit @birds, @reputations)
    if @is_due(number, moments_per_second) { turns.even_up(edit @skeins[number].line, edit @birds) }
  }
}

fn Sky.part(edit self) {
  proved require @is_whole()
  claim @is_regrouping_of(old self) and @is_settled(@flock.ledger)

  for number in 0..@skeins.size {
    partings.move_on_if_unridden(edit self, number)
    if @is_due(number, moments_per_second / 2) { partings.consider_leaving(edit self, number) }
    if @is_due(number, moments_per_second / 2) { partings.tear(edit self, number) }
    if @is_due(number, 5 * moments_per_second) { partings.thin_out(edit self, number) }
  }

  partings.break_refused_lines(edit self)
}

// Tells each bird whom it follows, now that the lines are settled for this moment.
fn Sky.assign_leaders(edit self) {
  proved require @is_whole() and @is_settled(@flock.ledger)
  claim @is_regrouping_of(old self) and identical(@skeins, old @skeins)
  claim every id, bird in @birds {
    if bird.leader is some(leader) {
      leader < @birds.size and not @flock.ledger.refuses(leader, id)
    }
  }

  claim follow_their_lines(@birds, @skeins)
  claim every id, bird in @birds { hangs_back_when_due(bird, id, @flock.ledger) }

  for number, skein in @skeins {
    invariant every done in 0..number {
      are_told(@birds, @skeins[done].line, @skeins[done].line.size(), @flock.ledger)
    }

    for place, id in skein.line.birds {
      edit bird = @birds[id]
      bird.leader = skein.line.ahead_of(place).map(ahead => skein.line.birds[ahead])
      bird.hangs_back = not bird.is_shirker
        and bird.leader is some(leader)
        and turns.owes_too_much(@flock, leader, id)
    }
  }
}

// Each skein looks about it a few times a second, and makes for another or else roams.
fn Sky.steer(edit self) {
  claim @is_regrouping_of(old self)

  var airspaces = @skeins.map(skein => skein.airspace(@birds))
  for number in reverse 0..@skeins.size {
    if not @is_due(number, 8) { continue }
    match meetings.nearest_berth(self, number, airspaces) {
      some(berth) if berth.is_reached() => {
        meetings.join(edit self, number, berth)
        _ = airspaces.swap_remove(number)
      }
      some(berth) => {
        host_velocity = @birds[@skeins[berth.host].line.front_bird()].post.velocity
        @skeins[number].course = berth.course(host_velocity, @skeins[number].line.size())
      }
      none => @skeins[number].roam(airspaces[number], airspaces, @time())
    }
  }
}

fn Sky.move_birds(edit self) {
  claim @is_regrouping_of(old self) and identical(@skeins, old @skeins)
  claim have_same_leaders(@birds, old @birds)

  time = @time()
  for skein in @skeins { skein.move_posts(edit @birds, time) }
  for edit bird in @birds {
    bird.headwind = @wind.strength_at(bird.at)
    bird.fly(
      if bird.headwind > 0 { turbulence(bird.at, time) * bird.headwind } else { Vec2.zero() }
    )
  }
}

fn turbulence(at: Vec2, time: F32) -> Vec2 {
  eddy = at * 0.35 + vec2(time * 1.2, 0)
  (vec2(noise(eddy), noise(eddy + 31)) - 0.5) * 3.6
}
