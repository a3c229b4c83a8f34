// The strength and the tallies of every bird. Other modules can only change them by these methods,
// so the rules here hold however the birds are steered.
import ./tallies { BirdId, Ledger }
import ./wake { Pose }

pub const moments_per_second = 20
pub const full_strength = 100_000

pub type Strength = Int where 0 <= it <= full_strength

// The percentage of the strongest headwind that there can be.
pub type Headwind = Int where 0 <= it <= 100

// What a bird is doing for one moment. `following` is the bird whose wake it's trying to ride.
pub data Flight { pose: Pose, following: BirdId? = none, headwind: Headwind = 0 }

// `helpers` says whose wake each bird rode in the latest moment.
pub type Flock {
  pub readonly ledger: Ledger,
  pub readonly strengths: List<Strength>,
  pub readonly helpers: List<BirdId?>,
  pub readonly moment: Int = 0,
}
  claim @strengths.size == @ledger.size() and @helpers.size == @ledger.size()
  // Whoever calls it, nothing but making room takes any help out of a tally.
  claim every method except [make_room] {
    @size() == old @size() and every a in 0..@size() {
      every b in 0..@size() { @ledger.tally(a, b).given >= (old @ledger).tally(a, b).given }
    }
  }

pub fn Flock.new(limits: [Size], strength: Strength) -> Flock {
  claim result.size() == limits.size
  claim every bird in 0..limits.size { result.ledger.limit(bird) == limits[bird] }
  claim every memory in result.ledger.memories { memory.tallies.is_empty() }

  Flock {
    ledger: Ledger(limits),
    strengths: List.filled(limits.size, strength),
    helpers: List.filled(limits.size, none),
  }
}

pub fn Flock.size(self) -> Size { @strengths.size }

// From 0 when the bird is spent to 1 when it's fresh.
pub fn Flock.share_of_strength(self, bird: BirdId) -> F32 {
  F32(@strengths[bird]) / F32(full_strength)
}

// A tired bird flies more sparingly than a fresh one, so each way of flying has a strength at which
// it levels off: 88% in a wake and 15% outside one, in still air. Only a wake gives any back.
pub fn strength_after(strength: Strength, headwind: Headwind, is_helped: Bool) -> Strength {
  // Above those strengths a bird loses. Below them, in still air, it gains only if it's helped.
  spec level = if is_helped { 88_000 } else { 15_000 }
  claim if strength > level { result < strength }
  claim if headwind == 0 and strength <= level - 500 {
    if is_helped { strength < result <= level } else { result == strength }
  }

  claim is_helped or result <= strength

  effort = 170 + headwind * 6
  recovery = (full_strength - strength) / 500
  change = if is_helped { recovery - effort / 7 } else { min(recovery - effort, 0) }
  max(0, strength + change)
}

// A wake never leaves a bird worse off, and a headwind never leaves it better off.
pub proof fn wakes_help_and_winds_hinder(strength: Strength, wind: Headwind, is_helped: Bool) {
  claim strength_after(strength, wind, true) > strength_after(strength, wind, false)
  claim strength_after(strength, wind, is_helped) <= strength_after(strength, 0, is_helped)
}

// Whether `giver` should help `bird`, in the words of the rules.
spec fn is_help_due(ledger: Ledger, flights: [Flight], giver: BirdId, bird: BirdId) -> Bool {
  flights[bird].following == some(giver)
    and flights[giver].pose.shelters(flights[bird].pose)
    and not ledger.refuses(giver, bird)
}

// Every bird flies for one moment.
pub fn Flock.fly(edit self, flights: [Flight]) {
  require flights.size == @size()
  require flights.all(flight => (flight.following else 0) < flights.size)
  spec before = old self

  claim @size() == before.size() and @moment == before.moment + 1
  claim every bird in 0..@size() { @ledger.limit(bird) == before.ledger.limit(bird) }

  // A bird is helped exactly when it's in the wake of the bird that it follows, and that bird holds
  // no grudge against it.
  claim every bird in 0..@size() {
    every giver in 0..@size() {
      (@helpers[bird] == some(giver)) == is_help_due(before.ledger, flights, giver, bird)
    }
  }

  // A bird that has no wake to ride pays the full price.
  claim every bird in 0..@size() {
    @strengths[bird]
      == strength_after(before.strengths[bird], flights[bird].headwind, any giver in 0..@size() {
        @helpers[bird] == some(giver)
      })
  }

  // Nobody gets a free ride. A bird that's in no wake at all loses strength, unless it's nearly
  // spent.
  claim every bird in 0..@size() {
    is_in_a_wake = any other in 0..@size() { flights[other].pose.shelters(flights[bird].pose) }
    is_in_a_wake or @strengths[bird] < before.strengths[bird] or @strengths[bird] <= 15_200
  }

  // However spent it is, a bird only gains strength from a wake.
  claim every bird in 0..@size() {
    if @strengths[bird] > before.strengths[bird] {
      @helpers[bird] is some(giver) and flights[giver].pose.shelters(flights[bird].pose)
    }
  }

  // Each moment of help is added to both tallies, and nothing else is.
  claim every bird in 0..@size() {
    every giver in 0..@size() {
      help = if @helpers[bird] == some(giver) { 1 } else { 0 }
      @ledger.tally(giver, bird).given == before.ledger.tally(giver, bird).given + help
        and @ledger.tally(bird, giver).received == before.ledger.tally(bird, giver).received + help
    }
  }

  // A grudge begins as a debt passes the limit, and lasts until none of the debt is left.
  claim every a in 0..@size() {
    every b in 0..@size() {
      @ledger.refuses(a, b) == before.ledger.would_refuse(a, b, @ledger.owed(a, b))
    }
  }

  // A tally is dated by the latest help that passed between its two birds.
  claim every a in 0..@size() {
    every b in 0..@size() {
      have_met = @helpers[a] == some(b) or @helpers[b] == some(a)
      @ledger.tally(a, b).last_moment
        == if have_met { @moment } else { before.ledger.tally(a, b).last_moment }
    }
  }

  @moment += 1
  @helpers = List.filled_by(flights.size, bird => helper_of(@ledger, flights, bird))
  record_help(edit @ledger, @helpers, @moment)
  for bird, flight in flights {
    @strengths[bird] = strength_after(@strengths[bird], flight.headwind, @helpers[bird] is not none)
  }
}

fn helper_of(ledger: Ledger, flights: [Flight], bird: BirdId) -> BirdId? {
  giver = try flights[bird].following
  is_in_wake = flights[giver].pose.shelters(flights[bird].pose)
  if is_in_wake and not ledger.refuses(giver, bird) { giver } else { none }
}

fn record_help(edit ledger: Ledger, helpers: [BirdId?], now: Int) {
  proved require helpers.size == ledger.size()
  proved require every bird in 0..helpers.size {
    if helpers[bird] is some(giver) {
      giver < helpers.size and helpers[giver] != some(bird) and not ledger.refuses(giver, bird)
    }
  }

  spec before = old ledger

  claim ledger.size() == helpers.size
  claim has_recorded(before, ledger, helpers, helpers.size, now)

  for bird, helper in helpers {
    invariant ledger.size() == helpers.size and has_recorded(before, ledger, helpers, bird, now)

    if helper is some(giver) { _ = ledger.help(giver, bird, now) }
  }
}

// Whether `after` is `before` with the help that the first `count` birds received.
pub spec fn has_recorded(
  before: Ledger,
  after: Ledger,
  helpers: [BirdId?],
  count: Int,
  now: Int,
) -> Bool {
  every giver in 0..helpers.size {
    after.limit(giver) == before.limit(giver) and every bird in 0..helpers.size {
      help = if bird < count and helpers[bird] == some(giver) { 1 } else { 0 }
      have_met = help == 1 or (giver < count and helpers[giver] == some(bird))
      (was, tally) = (before.tally(giver, bird), after.tally(giver, bird))
      tally.given == was.given + help
        and after.refuses(giver, bird) == before.would_refuse(giver, bird, after.owed(giver, bird))
        and tally.last_moment == if have_met { now } else { was.last_moment }
    }
  }
}

// If the bird has too many tallies, it and its longest-unseen companion forget each other.
pub fn Flock.make_room(edit self, bird: BirdId) {
  require bird < @size()
  claim @ledger.has_made_room(old @ledger, bird)
  claim every other in 0..@size() {
    @ledger.ordinary_count(other) <= (old @ledger).ordinary_count(other)
  }

  // Forgetting loses no grudge and rewrites no tally, and it changes nobody's strength.
  claim @ledger.has_only_forgotten(old @ledger)
  claim @strengths == old @strengths and @helpers == old @helpers and @moment == old @moment

  @ledger.make_room(bird)
}
