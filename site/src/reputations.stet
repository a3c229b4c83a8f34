// Which birds have a bad name, who has heard of each, and how near it is to being cleared. This
// only reads the flock, so neither telling nor clearing can change a strength, a tally or a grudge.
import ./earshot
import ./flock { Flock, moments_per_second }
import ./ibis { Ibis }
import ./tallies { BirdId }

// A name is cleared once this many moments in front have counted.
pub const full_amends = 10 * moments_per_second

data BadName {
  heard: List<Bool>,  // Whether each bird has heard of this one.
  counted: Int = 0,   // The moments of its amends so far.
  unridden: Int = 0,  // The moments on end that it has been in front of others, and helped none.
}

// `cleared` is how many names have ever been cleared.
pub type Reputations { names: List<BadName?>, pub readonly cleared: Int = 0 }
  // A bird never hears of itself.
  claim every bird, entry in @names {
    if entry is some(name) { name.heard.size == @names.size and not name.heard[bird] }
  }

pub fn Reputations.new(size: Size) -> Reputations {
  claim result.size() == size and every bird in 0..size { not result.has_bad_name(bird) }

  Reputations { names: List.filled(size, none) }
}

pub fn Reputations.size(self) -> Size { @names.size }

pub fn Reputations.has_bad_name(self, bird: BirdId) -> Bool { @names[bird] is not none }

pub fn Reputations.has_heard(self, listener: BirdId, bird: BirdId) -> Bool {
  bird < @size()
    and @names[bird] is some(name)
    and listener < name.heard.size
    and name.heard[listener]
}

// All who have heard of this bird.
pub fn Reputations.hearers(self, bird: BirdId) -> List<BirdId> {
  var hearers = List<BirdId>()
  for listener in 0..@size() {
    if @has_heard(listener, bird) { hearers.push(listener) }
  }

  hearers
}

pub fn Reputations.counted(self, bird: BirdId) -> Int { @names[bird]?.counted else 0 }

pub fn Reputations.unridden(self, bird: BirdId) -> Int { @names[bird]?.unridden else 0 }

pub fn Reputations.owes_amends(self, birds: [Ibis], bird: BirdId) -> Bool {
  @has_bad_name(bird) and not birds[bird].is_shirker
}

// A refused bird gets no help, so a grudge against one that was just helped has only now begun.
pub fn Reputations.note_grudges(edit self, flock: Flock) {
  for debtor, helper in flock.helpers {
    if helper is some(lender) and flock.ledger.refuses(lender, debtor) { @blame(lender, debtor) }
  }
}

fn Reputations.blame(edit self, lender: BirdId, debtor: BirdId) {
  require lender < @size() and debtor < @size() and lender != debtor

  var name = @names[debtor] else BadName { heard: List.filled(@size(), false) }
  name.heard[lender] = true
  @names[debtor] = name
}

// Each bird hears what its tellers had heard already, so word goes just one hop at a time.
pub fn Reputations.spread(edit self, birds: [Ibis]) {
  require birds.size == @size()

  if @names.all(name => name is none) { return }
  tellers = earshot.tellers(birds)
  for bird in 0..birds.size {
    if edit @names[bird] is some(name) { name.heard = after_telling(name.heard, bird, tellers) }
  }
}

fn after_telling(heard: [Bool], subject: BirdId, tellers: [List<BirdId>]) -> List<Bool> {
  List.filled_by(heard.size, listener => {
    heard[listener] or (listener != subject and tellers[listener].any(teller => heard[teller]))
  })
}

// Counts the latest moment toward each bird's amends, and clears the names of those that are done.
pub fn Reputations.count_amends(edit self, birds: [Ibis], helpers: [BirdId?]) {
  require birds.size == @size()

  for id, bird in birds {
    if edit @names[id] is some(name) {
      is_in_front = not bird.is_shirker and bird.leader is none
      is_helping = helpers.has(some(id))
      is_spurned = is_in_front and not is_helping and birds.any(other => other.leader == some(id))
      name.unridden = if is_spurned { name.unridden + 1 } else { 0 }
      if is_in_front and is_helping { name.counted += 1 }
      if name.counted == full_amends {
        @names[id] = none
        @cleared += 1
      }
    }
  }
}

pub fn Reputations.restart_amends(edit self, bird: BirdId) {
  if edit @names[bird] is some(name) { (name.counted, name.unridden) = (0, 0) }
}
