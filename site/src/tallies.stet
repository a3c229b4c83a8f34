// What each ibis remembers of the help that it has given and received. Help is counted in moments,
// one for each step of the world that a bird spends in another's wake.

// A bird's position in the flock's lists.
pub type BirdId = Size

// One bird's record of one companion. `last_moment` is when either last helped the other.
pub data Tally { given: Int = 0, received: Int = 0, last_moment: Int = 0 }

// `limit` is the most that this bird lets a companion owe it before it refuses to lead them.
pub data Memory { limit: Size, tallies: Map<BirdId, Tally> = Map() }

// A bird keeps this many tallies, besides those of debts that have passed a limit.
pub const capacity = 12

pub type Ledger { pub readonly memories: List<Memory> }
  // Whatever one bird remembers giving, the other remembers receiving.
  claim every giver in 0..@memories.size {
    every receiver in 0..@memories.size {
      tally_in(@memories, giver, receiver).given == tally_in(@memories, receiver, giver).received
    }
  }
  // Nobody is led for more than the one moment that takes its debt past the limit.
  claim every giver in 0..@memories.size {
    every receiver in 0..@memories.size {
      tally_in(@memories, giver, receiver).given - tally_in(@memories, giver, receiver).received
        <= @memories[giver].limit + 1
    }
  }

fn tally_in(memories: [Memory], bird: BirdId, companion: BirdId) -> Tally {
  memories[bird].tallies.get(companion) else Tally {}
}

pub fn Ledger.new(limits: [Size]) -> Ledger {
  claim result.size() == limits.size
  claim every bird in 0..limits.size { result.limit(bird) == limits[bird] }

  Ledger { memories: limits.map(limit => Memory { limit }) }
}

pub fn Ledger.size(self) -> Size { @memories.size }

pub fn Ledger.limit(self, bird: BirdId) -> Size { @memories[bird].limit }

// A stranger's tally is all zeros.
pub fn Ledger.tally(self, bird: BirdId, companion: BirdId) -> Tally {
  tally_in(@memories, bird, companion)
}

// How many moments `companion` owes `bird`. It's negative if the debt runs the other way.
pub fn Ledger.owed(self, bird: BirdId, companion: BirdId) -> Int {
  tally = @tally(bird, companion)
  tally.given - tally.received
}

pub fn Ledger.refuses(self, bird: BirdId, companion: BirdId) -> Bool {
  @owed(bird, companion) > @limit(bird)
}

// Writes one moment of help in both birds' tallies. It returns false if the giver refuses.
pub fn Ledger.help(edit self, giver: BirdId, receiver: BirdId, now: Int) -> Bool {
  require giver < @size() and receiver < @size() and giver != receiver
  spec before = old self

  claim result
    == (before.tally(giver, receiver).given - before.tally(giver, receiver).received
      <= before.limit(giver))
  claim @size() == before.size()
  claim every bird in 0..@size() { @limit(bird) == before.limit(bird) }
  claim every a in 0..@size() {
    every b in 0..@size() {
      @tally(a, b).given
        == before.tally(a, b).given + (if result and a == giver and b == receiver { 1 } else { 0 })
    }
  }

  if @refuses(giver, receiver) { return false }
  (mine, theirs) = (@tally(giver, receiver), @tally(receiver, giver))
  @memories[giver].tallies[receiver] = Tally { ..mine, given: mine.given + 1, last_moment: now }
  @memories[receiver].tallies[giver] = Tally {
    ..theirs,
    received: theirs.received + 1,
    last_moment: now,
  }

  true
}

// Whether either bird's debt has passed the other's limit.
pub fn Ledger.is_grudge(self, a: BirdId, b: BirdId) -> Bool { @refuses(a, b) or @refuses(b, a) }

// If the bird has too many tallies, it and its longest-unseen companion forget each other.
pub fn Ledger.make_room(edit self, bird: BirdId) {
  require bird < @size()
  spec before = old self

  claim @size() == before.size()
  claim every other in 0..@size() { @limit(other) == before.limit(other) }

  // A tally is kept exactly or else forgotten whole, and only this bird's are at stake.
  claim every a in 0..@size() {
    every b in 0..@size() {
      @tally(a, b) == before.tally(a, b) or (@tally(a, b) == Tally {} and (a == bird or b == bird))
    }
  }

  // A shirker can't wait out its reputation.
  claim every a in 0..@size() {
    every b in 0..@size() {
      if before.refuses(a, b) { @tally(a, b) == before.tally(a, b) }
    }
  }

  companion = @one_too_many(bird) else return
  _ = @memories[bird].tallies.swap_remove(companion)
  _ = @memories[companion].tallies.swap_remove(bird)
}

fn Ledger.one_too_many(self, bird: BirdId) -> BirdId? {
  if @memories[bird].tallies.size <= capacity { return none }
  ordinary = @memories[bird].tallies.keys().filter(other => not @is_grudge(bird, other))
  if ordinary.size <= capacity { return none }
  ordinary.min_by(other => @tally(bird, other).last_moment)
}
