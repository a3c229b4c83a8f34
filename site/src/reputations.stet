// Which birds have a bad name, and who has heard of each. This only reads the flock, so hearsay
// can't change a strength, a tally or a grudge.
import ./earshot
import ./flock { Flock }
import ./ibis { Ibis }
import ./tallies { BirdId }

// `heard` says of each bird whether it has heard of this one.
data BadName { heard: List<Bool> }

pub type Reputations { names: List<BadName?> }
  // A bird never hears of itself.
  claim every bird, entry in @names {
    if entry is some(name) { name.heard.size == @names.size and not name.heard[bird] }
  }

pub fn Reputations.new(size: Size) -> Reputations {
  claim result.size() == size and every bird in 0..size { not result.has_bad_name(bird) }

  Reputations { names: List.filled(size, none) }
}

pub fn Reputations.size(self) -> Size { @names.size }

pub fn Reputations.has_bad_name(self, bird: BirdId) -> Bool { @names[bird] is not none }

pub fn Reputations.has_heard(self, listener: BirdId, bird: BirdId) -> Bool {
  @names[bird] is some(name) and name.heard[listener]
}

// All who have heard of this bird.
pub fn Reputations.hearers(self, bird: BirdId) -> List<BirdId> {
  var hearers = List<BirdId>()
  for listener in 0..@size() {
    if @has_heard(listener, bird) { hearers.push(listener) }
  }

  hearers
}

// A refused bird gets no help, so a grudge against one that was just helped has only now begun.
pub fn Reputations.note_grudges(edit self, flock: Flock) {
  for debtor, helper in flock.helpers {
    if helper is some(lender) and flock.ledger.refuses(lender, debtor) { @blame(lender, debtor) }
  }
}

fn Reputations.blame(edit self, lender: BirdId, debtor: BirdId) {
  require lender < @size() and debtor < @size() and lender != debtor

  var name = @names[debtor] else BadName { heard: List.filled(@size(), false) }
  name.heard[lender] = true
  @names[debtor] = name
}

// Each bird hears what its tellers had heard already, so word goes just one hop at a time.
pub fn Reputations.spread(edit self, birds: [Ibis]) {
  require birds.size == @size()

  if @names.all(name => name is none) { return }
  tellers = earshot.tellers(birds)
  for bird in 0..birds.size {
    if edit @names[bird] is some(name) { name.heard = after_telling(name.heard, bird, tellers) }
  }
}

fn after_telling(heard: [Bool], subject: BirdId, tellers: [List<BirdId>]) -> List<Bool> {
  List.filled_by(heard.size, listener => {
    heard[listener] or (listener != subject and tellers[listener].any(teller => heard[teller]))
  })
}
