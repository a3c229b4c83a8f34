// What's claimed of a sky, and of one that has just stepped. `before` is from before that step.
// Some of these look like the code, and have to stay apart from it in order to check it.
part of sky

// ## A bird saves energy only while it's in another's wake

// A bird is helped exactly when its body is in its leader's wake, and it isn't hanging back.
spec fn Sky.helps_just_those_in_wakes(self) -> Bool {
  every id, bird in @birds {
    every giver in 0..@birds.size {
      (@flock.helpers[id] == some(giver))
        == (bird.leader == some(giver)
          and not bird.hangs_back
          and @birds[giver].pose().shelters(bird.pose()))
    }
  }
}

spec fn Sky.saves_effort_only_by_help(self, before: Flock) -> Bool {
  every id, bird in @birds {
    is_helped = any giver in 0..@birds.size { @flock.helpers[id] == some(giver) }
    @flock.strengths[id] == strength_after(before.strengths[id], bird.flight().headwind, is_helped)
  }
}

// ## Every moment of help appears equally in both tallies

// Each tally grows by just this moment's help, unless it's no grudge and is forgotten whole.
spec fn Sky.adds_help_to_both_tallies(self, before: Ledger) -> Bool {
  every id in 0..@birds.size {
    every other in 0..@birds.size {
      (was, tally) = (before.tally(id, other), @flock.ledger.tally(id, other))
      given = was.given + Int(@flock.helpers[other] == some(id))
      received = was.received + Int(@flock.helpers[id] == some(other))
      is_ordinary = not before.would_refuse(id, other, given - received)
        and not before.would_refuse(other, id, received - given)
      (tally.given == given and tally.received == received) or (is_ordinary and tally == Tally {})
    }
  }
}

// Once this moment's help is written down, a tally goes only if one of its birds makes room.
spec fn Sky.forgets_only_to_make_room(self, before: Ledger) -> Bool {
  any written: Ledger {
    written.size() == @birds.size
      and has_recorded(before, written, @flock.helpers, @birds.size, @flock.moment)
      and has_only_made_room(@flock, written, @birds.size)
  }
}

// ## A bird refuses to lead a companion whose debt has passed its limit

// A grudge begins as a debt passes the limit, and lasts until none of the debt is left.
spec fn Sky.holds_grudges_until_repaid(self, before: Ledger) -> Bool {
  every id in 0..@birds.size {
    every other in 0..@birds.size {
      was = before.tally(id, other)
      given = was.given + Int(@flock.helpers[other] == some(id))
      received = was.received + Int(@flock.helpers[id] == some(other))
      @flock.ledger.refuses(id, other) == before.would_refuse(id, other, given - received)
    }
  }
}

// Nobody goes on leading a debtor that it refused as this moment began, and only a shirker ever
// comes to be refused.
spec fn Sky.leads_no_refused_bird(self, before: Ledger) -> Bool {
  every id, bird in @birds {
    every other in 0..@birds.size {
      if before.refuses(other, id) {
        bird.leader != some(other)
      } else {
        bird.is_shirker or not @flock.ledger.refuses(other, id)
      }
    }
  }
}

// Each grudge in this ledger has broken its line by now, and no shirker is in front of others.
pub spec fn Sky.is_settled(self, ledger: Ledger) -> Bool {
  every skein in @skeins { skein.is_settled(@birds, ledger) }
}

// Each bird's leader is its neighbor toward the front of its line.
spec fn follow_their_lines(birds: [Ibis], skeins: [Skein]) -> Bool {
  every skein in skeins {
    every place, id in skein.line.birds { birds[id].leader == skein.line.bird_ahead_of(place) }
  }
}

// A bird hangs back just when it's fair, and its debt is within 2 seconds of its leader's limit.
spec fn hangs_back_when_due(bird: Ibis, id: BirdId, ledger: Ledger) -> Bool {
  leader = bird.leader else return not bird.hangs_back
  tally = ledger.tally(leader, id)
  room = ledger.limit(leader) - (tally.given - tally.received)
  bird.hangs_back == (not bird.is_shirker and room <= 2 * moments_per_second)
}

// ## Rests

// A rest runs down by one moment, and ends early just if its bird may no longer rest.
spec fn Sky.runs_rests_down(self, before: [Ibis]) -> Bool {
  every id, bird in @birds {
    bird.rest_left == if @allows_rest(id) { max(before[id].rest_left - 1, 0) } else { 0 }
  }
}

// Only a fair bird that owes no amends, and isn't hanging back, in front or alone, may rest.
pub spec fn Sky.allows_rest(self, bird: BirdId) -> Bool {
  not @birds[bird].is_shirker
    and not @birds[bird].hangs_back
    and not @reputations.has_bad_name(bird)
    and every skein in @skeins { skein.line.birds[skein.line.front] != bird }
}

pub spec fn Sky.has_no_rests(self) -> Bool {
  every bird in @birds { bird.rest_left == 0 }
}

// ## What stays the same

// Every bird has one place in one line, and the lines have nobody else.
pub spec fn Sky.is_whole(self) -> Bool {
  @flock.size() == @birds.size
    and @reputations.size() == @birds.size
    and has_each_bird_once(@skeins, @birds.size)
}

pub spec fn Sky.has_limits_of_15_to_24_seconds(self) -> Bool {
  every bird in 0..@flock.size() {
    15 * moments_per_second <= @flock.ledger.limit(bird) <= 24 * moments_per_second
  }
}

// Whether birds have only moved about the sky and its lines, and none has left the bounds. So no
// strength, tally, name or rest has changed, the same birds shirk, and none is lost or doubled.
pub spec fn Sky.has_only_moved_in_bounds(self, before: Sky) -> Bool {
  identical(@flock, before.flock)
    and identical(@reputations, before.reputations)
    and have_same_shirkers_and_rests(@birds, before.birds)
    and have_kept_in_bounds(@birds, before.birds)
    and every bird: BirdId { places_of(@skeins, bird) == places_of(before.skeins, bird) }
}
