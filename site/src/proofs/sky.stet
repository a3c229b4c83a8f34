part of sky

// A run of consecutive numbers has each of them once.
proof fn counts_up(ids: [BirdId], first: Int, bird: BirdId) {
  require every place, id in ids { id == first + place }
  claim ids.count_of(bird) == Int(first <= bird < first + ids.size)

  if ids.size > 0 { counts_up(ids[..ids.size - 1], first, bird) }
}

// Whether the first `count` birds of a line have been told whom they follow.
spec fn are_told(birds: [Ibis], line: Line, count: Int, ledger: Ledger) -> Bool {
  every place in 0..count {
    id = line.birds[place]
    birds[id].leader == line.bird_ahead_of(place) and hangs_back_when_due(birds[id], id, ledger)
  }
}

// Earlier birds may have thinned this one's tallies, but only by making room themselves.
proof fn next_bird_makes_room(before: Ledger, was: Flock, flock: Flock, bird: BirdId) {
  require bird < before.size() and flock.moment == was.moment
  require was.ledger.has_only_forgotten(before) and has_only_made_room(was, before, bird)
  require was.ledger.ordinary_count(bird) <= before.ordinary_count(bird)
  require flock.ledger.size() == before.size()
  require if (flock.moment + bird) % (5 * moments_per_second) == 0 {
    flock.ledger.has_made_room(was.ledger, bird)
  } else {
    identical(flock.ledger, was.ledger)
  }

  claim has_only_made_room(flock, before, bird + 1)

  if not makes_room(was.ledger, bird, flock.moment) { return }
  prove makes_room(before, bird, flock.moment)
  spec ordinary =
    was.ledger.memories[bird].tallies.keys().filter(other => not was.ledger.is_grudge(bird, other))
  prove every other in 0..before.size() {
    tally = was.ledger.tally(bird, other)
    tally == Tally {} or tally.is_grudge or ordinary.has(other)
  }

  prove every other in 0..before.size() {
    if flock.ledger.tally(bird, other) != was.ledger.tally(bird, other)
        or flock.ledger.tally(other, bird) != was.ledger.tally(other, bird) {
      has_given_up(flock, before, bird, other)
    }
  }

  prove every a in 0..bird {
    every b in 0..before.size() {
      if has_given_up(was, before, a, b) { has_given_up(flock, before, a, b) }
    }
  }
}
