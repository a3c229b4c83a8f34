// The whole migration, which moves on one moment at a time.
import random
import shading { Vec2, direction, noise, sqrt, vec2 }
import ./airspace { spacing }
import ./amends
import ./extents { sky_reach }
import ./flock { Flock, has_recorded, moments_per_second, strength_after }
import ./ibis {
  Ibis, follow_alike, have_kept_in_bounds, have_same_shirkers_and_rests, moment_seconds,
}
import ./line { Line }
import ./meetings
import ./partings
import ./reputations { Reputations }
import ./rests
import ./shirkers
import ./skein { Skein, has_each_bird_once, places_of }
import ./tallies { BirdId, Ledger, Tally }
import ./turns
import ./wind { Wind }

part sky/building, sky/rules, sky/stages, sky/forgetting, proofs/sky

pub const bird_count = 2400

// `birds` and the lists in `flock` and `reputations` are in the same order.
pub data Sky {
  flock: Flock,
  reputations: Reputations,
  birds: List<Ibis>,
  skeins: List<Skein>,
  rng: random.Rng,
  wind: Wind = Wind(),
  refusals: Int = 0,
}

pub fn Sky.time(self) -> F32 { F32(@flock.moment) * moment_seconds }

// Whether this one is due now, when each of many things is to be done once in `period` moments.
pub fn Sky.is_due(self, number: Int, period: Int) -> Bool { (@flock.moment + number) % period == 0 }

pub fn Sky.ids(self) -> List<BirdId> { List.filled_by(@birds.size, id => id) }

pub fn Sky.owes_amends(self, bird: BirdId) -> Bool { @reputations.owes_amends(@birds, bird) }

pub fn Sky.nearest_bird(self, at: Vec2, is_wanted: fn(Ibis) -> Bool) -> BirdId? {
  @ids().filter(id => is_wanted(@birds[id])).min_by(id => (@birds[id].at - at).length_squared())
}

// sky/rules.stet spells out what these claims say, and sky/stages.stet has the stages below them.
pub fn Sky.step(edit self) {
  proved require @is_whole()
  spec before = old self

  // The brief's first rule: a bird saves energy only while it's in another's wake.
  claim @helps_just_those_in_wakes()
  claim @saves_effort_only_by_help(before.flock)

  // Its second: every moment of help appears equally in the giver's and the receiver's tallies.
  claim @adds_help_to_both_tallies(before.flock.ledger)
  claim @forgets_only_to_make_room(before.flock.ledger)

  // Its third: a bird refuses to keep leading a companion whose debt has passed its limit.
  claim @holds_grudges_until_repaid(before.flock.ledger)
  claim @leads_no_refused_bird(before.flock.ledger)
  claim @is_settled(before.flock.ledger) and follow_their_lines(@birds, @skeins)
  claim every id, bird in @birds { hangs_back_when_due(bird, id, before.flock.ledger) }

  // Rests run down, and no bird is left both resting and hanging back, unable to ride or to swap.
  claim @runs_rests_down(before.birds)
  claim every bird in @birds { bird.rest_left == 0 or not bird.hangs_back }

  // However the wind blows, no bird leaves the part of the sky where a drag can reach it.
  claim have_kept_in_bounds(@birds, before.birds)

  // One moment passes, for the same birds with the same limits. The rules go easier on a shirker's
  // debts, so a step mustn't be able to make one.
  claim @is_whole() and @birds.size == old @birds.size and @flock.moment == old @flock.moment + 1
  claim every id in 0..@birds.size { @flock.ledger.limit(id) == before.flock.ledger.limit(id) }
  claim every id, bird in @birds { not bird.is_shirker or before.birds[id].is_shirker }

  @wind.make_weather(@time())
  @wind.step()
  @steer()
  @reorder_lines()
  @part()
  @assign_leaders()
  @move_birds()
  @flock.fly(@birds.map(bird => bird.flight()))
  @forget()
  @flap_wings()
  @let_spent_shirkers_give_in()
  @update_reputations()
  rests.count_down(edit self)
}
