// What's claimed of a sky and of its steps. These are written apart from the code that they check.
part of sky

// Every bird has one place in one line, and the lines have nobody else.
pub spec fn Sky.is_whole(self) -> Bool {
  @flock.size() == @birds.size
    and @reputations.size() == @birds.size
    and has_each_bird_once(@skeins, @birds.size)
}

pub spec fn Sky.has_limits_of_15_to_24_seconds(self) -> Bool {
  every bird in 0..@flock.size() {
    15 * moments_per_second <= @flock.ledger.limit(bird) <= 24 * moments_per_second
  }
}

pub spec fn Sky.is_settled(self, ledger: Ledger) -> Bool {
  every skein in @skeins { skein.is_settled(@birds, ledger) }
}

// Only a fair bird that owes no amends, and isn't hanging back, in front or alone, may rest.
pub spec fn Sky.allows_rest(self, bird: BirdId) -> Bool {
  not @birds[bird].is_shirker
    and not @birds[bird].hangs_back
    and not @reputations.has_bad_name(bird)
    and every skein in @skeins { skein.line.birds[skein.line.front] != bird }
}

pub spec fn Sky.has_no_rests(self) -> Bool {
  every bird in @birds { bird.rest_left == 0 }
}

// Each bird's leader is its neighbor toward the front of its line.
spec fn follow_their_lines(birds: [Ibis], skeins: [Skein]) -> Bool {
  every skein in skeins {
    every place, id in skein.line.birds { birds[id].leader == skein.line.bird_ahead_of(place) }
  }
}

// A bird hangs back just when it's fair, and its debt is within 2 seconds of its leader's limit.
spec fn hangs_back_when_due(bird: Ibis, id: BirdId, ledger: Ledger) -> Bool {
  leader = bird.leader else return not bird.hangs_back
  tally = ledger.tally(leader, id)
  room = ledger.limit(leader) - (tally.given - tally.received)
  bird.hangs_back == (not bird.is_shirker and room <= 2 * moments_per_second)
}

// Whether the same birds are in lines as `before`, with the same strengths, tallies, names and
// ways, and none has left the bounds.
pub spec fn Sky.is_regrouping_of(self, before: Sky) -> Bool {
  identical(@flock, before.flock)
    and identical(@reputations, before.reputations)
    and have_same_ways(@birds, before.birds)
    and have_kept_in_bounds(@birds, before.birds)
    and every bird: BirdId { places_of(@skeins, bird) == places_of(before.skeins, bird) }
}
