// The stage of a step in which birds make room among their tallies, and what it may forget.
part of sky

fn Sky.forget(edit self) {
  proved require @is_whole()
  claim has_only_made_room(@flock, old @flock.ledger, @birds.size)
  claim @flock.ledger.has_only_forgotten(old @flock.ledger)
  claim @flock.strengths == old @flock.strengths and @flock.helpers == old @flock.helpers
  claim @flock.moment == old @flock.moment
  claim identical(self, Sky { ..old self, flock: @flock })

  for id in 0..@birds.size {
    // No tally has been rewritten, and no time has passed.
    invariant @flock.ledger.has_only_forgotten(old @flock.ledger)
      and @flock.moment == old @flock.moment

    // Only the birds so far have given one up.
    invariant has_only_made_room(@flock, old @flock.ledger, id)
    invariant every bird in 0..@birds.size {
      @flock.ledger.ordinary_count(bird) <= (old @flock.ledger).ordinary_count(bird)
    }

    spec was = @flock
    if @is_due(id, 5 * moments_per_second) { @flock.make_room(id) }
    proof next_bird_makes_room(old @flock.ledger, was, @flock, id)
  }
}

// A bird makes room once in five seconds, if it then has more than 12 ordinary tallies.
spec fn makes_room(ledger: Ledger, bird: BirdId, moment: Int) -> Bool {
  (moment + bird) % (5 * moments_per_second) == 0 and ledger.ordinary_count(bird) > 12
}

// Whether every tally is as it was `before`, but those that the first `count` birds gave up.
spec fn has_only_made_room(flock: Flock, before: Ledger, count: Int) -> Bool {
  flock.ledger.size() == before.size() and every a in 0..before.size() {
    every b in 0..before.size() {
      flock.ledger.tally(a, b) == before.tally(a, b)
        or (a < count and has_given_up(flock, before, a, b))
        or (b < count and has_given_up(flock, before, b, a))
    }
  }
}

// Whether the bird was making room, and this is the one companion that it could forget. The other
// ordinary ones that it still has were seen no longer ago, and any that it hasn't were making room.
spec fn has_given_up(flock: Flock, before: Ledger, bird: BirdId, companion: BirdId) -> Bool {
  bird < before.size()
    and flock.ledger.size() == before.size()
    and makes_room(before, bird, flock.moment)
    and every other in 0..before.size() {
      tally = before.tally(bird, other)
      if other == companion or tally == Tally {} or tally.is_grudge {
        true
      } else if flock.ledger.tally(bird, other) == tally {
        before.tally(bird, companion).last_moment <= tally.last_moment
      } else {
        makes_room(before, other, flock.moment)
      }
    }
}
