// What each ibis remembers of the help that it has given and received. Help is counted in moments,
// one for each step of the world that a bird spends in another's wake.

// A bird's position in the flock's lists.
pub type BirdId = Size

// One bird's record of one companion. `last_moment` is when either last helped the other. It's a
// grudge, on both sides, from when either's debt passes the other's limit until all is repaid.
pub data Tally { given: Int = 0, received: Int = 0, last_moment: Int = 0, is_grudge: Bool = false }

// `limit` is the most that this bird lets a companion owe it before it refuses to lead them.
pub data Memory { limit: Size, tallies: Map<BirdId, Tally> = Map() }

// A bird starts to forget companions once it has more ordinary tallies than this. Grudges aren't
// counted, and have no cap.
pub const capacity = 12

pub type Ledger { pub readonly memories: List<Memory> }
  // Whatever one bird remembers giving, the other remembers receiving.
  claim every giver in 0..@memories.size {
    every receiver in 0..@memories.size {
      tally_in(@memories, giver, receiver).given == tally_in(@memories, receiver, giver).received
    }
  }
  // A bird only has tallies of other birds, each of which has one of it.
  claim every bird in 0..@memories.size {
    every other, _ in @memories[bird].tallies {
      other < @memories.size and other != bird and @memories[other].tallies.has(bird)
    }
  }
  // No tally is blank.
  claim every memory in @memories {
    every _, tally in memory.tallies {
      tally.given >= 0 and tally.received >= 0 and tally.given + tally.received > 0
    }
  }
  // Nobody is led for more than the one moment that takes its debt past the limit.
  claim every giver in 0..@memories.size {
    every receiver in 0..@memories.size {
      tally_in(@memories, giver, receiver).given - tally_in(@memories, giver, receiver).received
        <= @memories[giver].limit + 1
    }
  }
  // Both birds know of a grudge. A debt past the limit is always one, and an even tally never is.
  claim every bird in 0..@memories.size {
    every other in 0..@memories.size {
      tally = tally_in(@memories, bird, other)
      tally.is_grudge == tally_in(@memories, other, bird).is_grudge
        and if tally.is_grudge {
          tally.given != tally.received
        } else {
          tally.given - tally.received <= @memories[bird].limit
        }
    }
  }

fn tally_in(memories: [Memory], bird: BirdId, companion: BirdId) -> Tally {
  memories[bird].tallies.get(companion) else Tally {}
}

pub fn Ledger.new(limits: [Size]) -> Ledger {
  claim result.size() == limits.size
  claim every bird in 0..limits.size { result.limit(bird) == limits[bird] }
  claim every memory in result.memories { memory.tallies.is_empty() }

  Ledger { memories: limits.map(limit => Memory { limit }) }
}

pub fn Ledger.size(self) -> Size { @memories.size }

pub fn Ledger.limit(self, bird: BirdId) -> Size { @memories[bird].limit }

// A stranger's tally is all zeros.
pub fn Ledger.tally(self, bird: BirdId, companion: BirdId) -> Tally {
  tally_in(@memories, bird, companion)
}

// How many moments `companion` owes `bird`. It's negative if the debt runs the other way.
pub fn Ledger.owed(self, bird: BirdId, companion: BirdId) -> Int {
  tally = @tally(bird, companion)
  tally.given - tally.received
}

// Whether `bird` holds a grudge against `companion`.
pub fn Ledger.refuses(self, bird: BirdId, companion: BirdId) -> Bool {
  tally = @tally(bird, companion)
  tally.is_grudge and tally.given > tally.received
}

// Whether `bird` should refuse `companion` once it comes to be owed this much.
pub spec fn Ledger.would_refuse(self, bird: BirdId, companion: BirdId, owed: Int) -> Bool {
  if @refuses(bird, companion) { owed > 0 } else { owed > @limit(bird) }
}

// Writes one moment of help in both birds' tallies. It returns false if the giver refuses.
pub fn Ledger.help(edit self, giver: BirdId, receiver: BirdId, now: Int) -> Bool {
  require giver < @size() and receiver < @size() and giver != receiver
  spec before = old self

  claim result == not before.refuses(giver, receiver)
  claim @size() == before.size()
  claim every bird in 0..@size() { @limit(bird) == before.limit(bird) }
  claim every a in 0..@size() {
    every b in 0..@size() {
      @tally(a, b).given
        == before.tally(a, b).given + (if result and a == giver and b == receiver { 1 } else { 0 })
    }
  }

  claim every a in 0..@size() {
    every b in 0..@size() { @refuses(a, b) == before.would_refuse(a, b, @owed(a, b)) }
  }

  // Those two have now seen each other, and nobody else has.
  claim every a in 0..@size() {
    every b in 0..@size() {
      have_met = result and ((a == giver and b == receiver) or (a == receiver and b == giver))
      @tally(a, b).last_moment == if have_met { now } else { before.tally(a, b).last_moment }
    }
  }

  if @refuses(giver, receiver) { return false }
  (mine, theirs) = (@tally(giver, receiver), @tally(receiver, giver))
  given = mine.given + 1

  // If it's a grudge already, the giver is the debtor.
  is_grudge = if mine.is_grudge {
    given < mine.received
  } else {
    given - mine.received > @limit(giver)
  }

  @memories[giver].tallies[receiver] = Tally { ..mine, given, last_moment: now, is_grudge }
  @memories[receiver].tallies[giver] = Tally {
    ..theirs,
    received: theirs.received + 1,
    last_moment: now,
    is_grudge,
  }

  true
}

// Whether either bird refuses the other.
pub fn Ledger.is_grudge(self, a: BirdId, b: BirdId) -> Bool {
  claim if a < @size() and b < @size() { result == (@refuses(a, b) or @refuses(b, a)) }

  @tally(a, b).is_grudge
}

// If the bird has too many tallies, it and its longest-unseen companion forget each other.
pub fn Ledger.make_room(edit self, bird: BirdId) {
  require bird < @size()
  spec before = old self

  claim @size() == before.size()
  claim every other in 0..@size() { @limit(other) == before.limit(other) }

  // A tally is kept exactly or else forgotten whole, and only this bird's are at stake.
  claim every a in 0..@size() {
    every b in 0..@size() {
      @tally(a, b) == before.tally(a, b) or (@tally(a, b) == Tally {} and (a == bird or b == bird))
    }
  }

  // A shirker can't wait out a grudge.
  claim every a in 0..@size() {
    every b in 0..@size() {
      if before.refuses(a, b) { @tally(a, b) == before.tally(a, b) }
    }
  }

  claim @has_made_room(before, bird)
  claim every other in 0..@size() { @ordinary_count(other) <= before.ordinary_count(other) }

  companion = @one_too_many(bird) else return
  _ = @memories[bird].tallies.swap_remove(companion)
  _ = @memories[companion].tallies.swap_remove(bird)
}

pub spec fn Ledger.ordinary_count(self, bird: BirdId) -> Int {
  @memories[bird].tallies.count((_, tally) => not tally.is_grudge)
}

// Whether this ledger is `before` with one companion forgotten, if the bird had more than 12
// ordinary tallies, or with nothing changed if it didn't.
pub spec fn Ledger.has_made_room(self, before: Ledger, bird: BirdId) -> Bool {
  ordinary = before.memories[bird].tallies.keys().filter(other => not before.is_grudge(bird, other))
  if before.ordinary_count(bird) <= 12 { return identical(self, before) }
  @memories[bird].tallies.size == before.memories[bird].tallies.size - 1
    and any stalest in ordinary {
      last_seen = before.tally(bird, stalest).last_moment
      @has_parted(before, bird, stalest)
        and every other in ordinary { last_seen <= before.tally(bird, other).last_moment }
    }
}

// Whether these two have forgotten each other since `before`, while every other tally is as it was.
spec fn Ledger.has_parted(self, before: Ledger, bird: BirdId, companion: BirdId) -> Bool {
  every a in 0..@size() {
    every b in 0..@size() {
      if (a == bird and b == companion) or (a == companion and b == bird) {
        not @memories[a].tallies.has(b)
      } else {
        @tally(a, b) == before.tally(a, b)
      }
    }
  }
}

// Whether all that has happened since `before` is that some ordinary tallies were forgotten whole.
pub spec fn Ledger.has_only_forgotten(self, before: Ledger) -> Bool {
  @size() == before.size() and every a in 0..@size() {
    @limit(a) == before.limit(a) and every b in 0..@size() {
      @tally(a, b) == before.tally(a, b)
        or (@tally(a, b) == Tally {} and not before.is_grudge(a, b))
    }
  }
}

fn Ledger.one_too_many(self, bird: BirdId) -> BirdId? {
  if @memories[bird].tallies.count((_, tally) => not tally.is_grudge) <= capacity { return none }
  ordinary = @memories[bird].tallies.keys().filter(other => not @is_grudge(bird, other))
  ordinary.min_by(other => @tally(bird, other).last_moment)
}
