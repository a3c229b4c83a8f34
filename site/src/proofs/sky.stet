part of sky

// A run of consecutive numbers has each of them once.
proof fn counts_up(ids: [BirdId], first: Int, bird: BirdId) {
  require every place, id in ids { id == first + place }
  claim ids.count_of(bird) == Int(first <= bird < first + ids.size)

  if ids.size > 0 { counts_up(ids[..ids.size - 1], first, bird) }
}

// Whether the first `count` birds of a line have been told whom they follow.
spec fn are_told(birds: [Ibis], line: Line, count: Int, ledger: Ledger) -> Bool {
  every place in 0..count {
    id = line.birds[place]
    birds[id].leader == line.bird_ahead_of(place) and hangs_back_when_due(birds[id], id, ledger)
  }
}
