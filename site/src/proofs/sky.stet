part of sky

// A run of consecutive numbers has each of them once.
proof fn counts_up(ids: [BirdId], first: Int, bird: BirdId) {
  require every place, id in ids { id == first + place }
  claim ids.count_of(bird) == Int(first <= bird < first + ids.size)

  if ids.size > 0 { counts_up(ids[..ids.size - 1], first, bird) }
}
