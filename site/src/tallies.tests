fn help_for(edit ledger: Ledger, giver: BirdId, receiver: BirdId, moments: Int, now: Int = 0) {
  for _ in 0..moments { _ = ledger.help(giver, receiver, now) }
}

test "help is written in both birds' tallies, and in nobody else's" {
  var ledger = Ledger([9, 9, 9])
  help_for(edit ledger, 0, 1, 5)
  help_for(edit ledger, 1, 0, 2)
  expect ledger.tally(0, 1) == Tally { given: 5, received: 2 }
  expect ledger.tally(1, 0) == Tally { given: 2, received: 5 }
  expect ledger.owed(0, 1) == 3 and ledger.owed(1, 0) == -3
  expect ledger.memories[2].tallies.is_empty()
}

test "a bird refuses once a debt has passed its own limit, and relents when all is repaid" {
  var ledger = Ledger([3, 50])
  help_for(edit ledger, 0, 1, 3)
  expect not ledger.refuses(0, 1)
  expect ledger.help(0, 1, 0)
  expect not ledger.help(0, 1, 0)
  expect ledger.owed(0, 1) == 4

  help_for(edit ledger, 1, 0, 3)
  expect not ledger.help(0, 1, 0)
  expect ledger.help(1, 0, 0)
  expect ledger.help(0, 1, 0)
}

test "a full memory loses its stalest tally on both sides, but never a grudge" {
  var ledger = Ledger(List.filled(20, 3))
  help_for(edit ledger, 0, 1, 10, now: 1)
  for companion in 2..capacity + 2 { help_for(edit ledger, 0, companion, 1, now: companion) }
  ledger.make_room(0)
  expect ledger.memories[0].tallies.size == capacity + 1

  help_for(edit ledger, 0, 2, 1, now: 50)
  help_for(edit ledger, 0, 19, 1, now: 51)
  ledger.make_room(0)
  expect ledger.memories[0].tallies.size == capacity + 1
  expect ledger.tally(0, 3) == Tally {} and ledger.tally(3, 0) == Tally {}
  expect ledger.refuses(0, 1) and ledger.owed(0, 2) == 2
}

test "grudges have no cap, and don't count against the ordinary tallies on either side" {
  var ledger = Ledger(List.filled(73, 3))
  for companion in 1..=30 { help_for(edit ledger, 0, companion, 4) }
  for companion in 31..=60 { help_for(edit ledger, companion, 0, 4) }
  for companion in 61..=72 { help_for(edit ledger, 0, companion, 3) }
  for bird in 0..73 { ledger.make_room(bird) }
  expect ledger.memories[0].tallies.size == 72
}

// One of two birds offers to lead the other for this many moments.
data Turn { is_first: Bool, moments: u8 } where moments <= 9

test "a bird gives no help from when a debt passes its limit until all is repaid" (turns: [Turn]) {
  limits: List<Size> = [3, 5]
  var ledger = Ledger(limits), given = [0, 0], is_waiting = [false, false]
  for turn in turns {
    (giver, receiver) = if turn.is_first { (0, 1) } else { (1, 0) }
    for _ in 0..turn.moments {
      expect ledger.help(giver, receiver, 0) == not is_waiting[giver]
      if not is_waiting[giver] { given[giver] += 1 }
      if given[giver] - given[receiver] > limits[giver] { is_waiting[giver] = true }
      if given[giver] == given[receiver] { is_waiting[receiver] = false }
      expect [ledger.refuses(0, 1), ledger.refuses(1, 0)] == is_waiting
      expect [ledger.tally(0, 1).given, ledger.tally(0, 1).received] == given
    }
  }
}
