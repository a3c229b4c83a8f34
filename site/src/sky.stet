// The whole migration, which moves on one moment at a time.
import random
import shading { Vec2, direction, noise, sqrt, vec2 }
import ./airspace { spacing }
import ./amends
import ./flock { Flock, has_recorded, moments_per_second, strength_after }
import ./ibis { Ibis, have_kept_in_bounds, have_same_leaders, have_same_ways, moment_seconds }
import ./line { Line }
import ./meetings
import ./partings
import ./reputations { Reputations }
import ./rests
import ./shirkers
import ./skein { Skein, has_each_bird_once, places_of, sky_reach }
import ./tallies { BirdId, Ledger, Tally }
import ./turns
import ./wind { Wind }

part sky/building, sky/rules, sky/stages, sky/forgetting, proofs/sky

pub const bird_count = 2400

// `birds` and the lists in `flock` and `reputations` are in the same order.
pub data Sky {
  flock: Flock,
  reputations: Reputations,
  birds: List<Ibis>,
  skeins: List<Skein>,
  rng: random.Rng,
  wind: Wind = Wind(),
  refusals: Int = 0,
}

pub fn Sky.time(self) -> F32 { F32(@flock.moment) * moment_seconds }

// Whether this one is due now, when each of many things is to be done once in `period` moments.
pub fn Sky.is_due(self, number: Int, period: Int) -> Bool { (@flock.moment + number) % period == 0 }

pub fn Sky.ids(self) -> List<BirdId> { List.filled_by(@birds.size, id => id) }

pub fn Sky.owes_amends(self, bird: BirdId) -> Bool { @reputations.owes_amends(@birds, bird) }

pub fn Sky.nearest_bird(self, at: Vec2, is_wanted: fn(Ibis) -> Bool) -> BirdId? {
  @ids().filter(id => is_wanted(@birds[id])).min_by(id => (@birds[id].at - at).length_squared())
}

pub fn Sky.step(edit self) {
  proved require @is_whole()
  spec before = old @flock

  claim @is_whole() and @birds.size == old @birds.size and @flock.moment == before.moment + 1
  claim every bird in 0..@birds.size { @flock.ledger.limit(bird) == before.ledger.limit(bird) }

  // However the wind blows, no bird leaves the part of the sky where a drag can reach it.
  claim have_kept_in_bounds(@birds, old @birds)

  // A grudge that was held when this moment began has broken its line by now.
  claim @is_settled(before.ledger) and follow_their_lines(@birds, @skeins)
  claim every id, bird in @birds { hangs_back_when_due(bird, id, before.ledger) }

  // So nobody goes on leading such a debtor, and only a shirker ever becomes one.
  claim every id, bird in @birds {
    every other in 0..@birds.size {
      if before.ledger.refuses(other, id) {
        bird.leader != some(other)
      } else {
        bird.is_shirker or not @flock.ledger.refuses(other, id)
      }
    }
  }

  // A grudge begins as a debt passes the limit, and lasts until none of the debt is left.
  claim every id in 0..@birds.size {
    every other in 0..@birds.size {
      was = before.ledger.tally(id, other)
      given = was.given + Int(@flock.helpers[other] == some(id))
      received = was.received + Int(@flock.helpers[id] == some(other))
      @flock.ledger.refuses(id, other) == before.ledger.would_refuse(id, other, given - received)
    }
  }

  // The rules go easier on a shirker's debts, so a step mustn't be able to make one.
  claim every id, bird in @birds { not bird.is_shirker or (old @birds)[id].is_shirker }

  // A rest runs down by one moment, and ends early just if its bird may no longer rest.
  claim every id, bird in @birds {
    bird.rest_left == if @allows_rest(id) { max((old @birds)[id].rest_left - 1, 0) } else { 0 }
  }

  // No moment ends with a bird both resting and hanging back, when it could neither ride nor swap.
  claim every bird in @birds { bird.rest_left == 0 or not bird.hangs_back }

  // A bird is helped exactly when its body is in its leader's wake, and it isn't hanging back.
  claim every id, bird in @birds {
    every giver in 0..@birds.size {
      (@flock.helpers[id] == some(giver))
        == (bird.leader == some(giver)
          and not bird.hangs_back
          and @birds[giver].pose().shelters(bird.pose()))
    }
  }

  // Only that help saves it any effort.
  claim every id, bird in @birds {
    is_helped = any giver in 0..@birds.size { @flock.helpers[id] == some(giver) }
    @flock.strengths[id] == strength_after(before.strengths[id], bird.flight().headwind, is_helped)
  }

  // Each tally grows by just this moment's help, unless it's no grudge and is forgotten whole.
  claim every id in 0..@birds.size {
    every other in 0..@birds.size {
      (was, tally) = (before.ledger.tally(id, other), @flock.ledger.tally(id, other))
      given = was.given + Int(@flock.helpers[other] == some(id))
      received = was.received + Int(@flock.helpers[id] == some(other))
      is_ordinary = not before.ledger.would_refuse(id, other, given - received)
        and not before.ledger.would_refuse(other, id, received - given)
      (tally.given == given and tally.received == received) or (is_ordinary and tally == Tally {})
    }
  }

  // Once this moment's help is written down, a tally goes only if one of its birds makes room.
  claim any written: Ledger {
    written.size() == @birds.size
      and has_recorded(before.ledger, written, @flock.helpers, @birds.size, @flock.moment)
      and has_only_made_room(@flock, written, @birds.size)
  }

  @wind.make_weather(@time())
  @wind.step()
  @steer()
  @reorder_lines()
  @part()
  @assign_leaders()
  @move_birds()
  @flock.fly(@birds.map(bird => bird.flight()))
  @forget()
  @flap_or_give_in()
  @update_reputations()
  rests.count_down(edit self)
}
