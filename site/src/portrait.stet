// What the page says about the bird that the viewer is following.
import fields
import ./flock { full_strength, moments_per_second }
import ./reputations
import ./rests
import ./sky { Sky }
import ./tallies { BirdId }

// A single moment can tip a debt past a limit, so the figures aren't rounded.
pub type Seconds = Decimal(2)

fn seconds_of(moments: Int) -> Seconds {
  claim result.units * moments_per_second == moments * 100

  Seconds.units(moments * (100 / moments_per_second))
}

pub const amends_seconds = reputations.full_amends / moments_per_second

// One tally. `is_refused` means that the followed bird won't lead this companion, and `refuses`
// that the companion won't lead it.
pub data Companion {
  id: Int,
  name: Text,
  given: Seconds,
  received: Seconds,
  is_refused: Bool,
  refuses: Bool,
}

pub Companion is fields.Fields

// A bird has `hearers` while it has a bad name, `counted` while it owes amends, and `rest_left`
// while it's resting.
pub data Portrait {
  name: Text,
  doing: Text,
  is_shirker: Bool,
  hearers: Int?,
  counted: Seconds?,
  rest_left: Seconds?,
  can_rest: Bool,
  percent_strength: Int,
  limit_seconds: Seconds,
  companions: List<Companion>,
}

pub fn Portrait.of(sky: Sky, id: BirdId) -> Portrait {
  Portrait {
    name: name_of(id),
    doing: doing(sky, id),
    is_shirker: sky.birds[id].is_shirker,
    hearers: if sky.reputations.has_bad_name(id) { sky.reputations.hearers(id).size } else { none },
    counted: if sky.owes_amends(id) { seconds_of(sky.reputations.counted(id)) } else { none },
    rest_left: if sky.birds[id].is_resting() { seconds_of(sky.birds[id].rest_left) } else { none },
    can_rest: rests.can_rest(sky, id),
    percent_strength: sky.flock.strengths[id] * 100 / full_strength,
    limit_seconds: seconds_of(sky.flock.ledger.limit(id)),
    companions: companions_of(sky.flock.ledger, id),
  }
}

// Grudges come first, and then the companions that it has flown with most lately.
fn companions_of(ledger: tallies.Ledger, id: BirdId) -> List<Companion> {
  ledger.memories[id].tallies.keys()
    .sorted_by(other => (not ledger.is_grudge(id, other), -ledger.tally(id, other).last_moment))
    .map(other => Companion {
      id: other,
      name: name_of(other),
      given: seconds_of(ledger.tally(id, other).given),
      received: seconds_of(ledger.tally(id, other).received),
      is_refused: ledger.refuses(id, other),
      refuses: ledger.refuses(other, id),
    })
}

fn doing(sky: Sky, id: BirdId) -> Text {
  bird = sky.birds[id]
  match bird.act {
    :moving_up => "Moving up to take a turn."
    :dropping_back => "Dropping back for a rest."
    :asking => "Asking a shirker to take a turn."
    :ignoring => "Ignoring an offer to swap."
    :refusing => "Refusing to lead a debtor any longer."
    :shunned => "Refused, and out of the line."
    :leaving => "Leaving a line that owes it too much."
    :overtaking => "Flying to the front for its turn."
    :moving_on => "Leaving, since nobody rides its wake."
    :cruising => cruising(sky, id)
  }
}

fn cruising(sky: Sky, id: BirdId) -> Text {
  if sky.flock.helpers[id] is some(helper) { return "Riding {name_of(helper)}’s wake." }
  if sky.birds[id].leader is some(leader) {
    if sky.birds[id].hangs_back { return "Hanging back until it can repay {name_of(leader)}." }
    return "Reaching for {name_of(leader)}’s wake."
  }

  followers =
    (sky.skeins.first_where(skein => skein.line.front_bird() == id)?.line.size() else 1) - 1
  if followers == 0 {
    "Alone, and looking for a line."
  } else {
    "In front, leading {followers.with_noun("bird", "birds")}."
  }
}

const openings: List<Text> = [
  "Al", "Bel", "Cor", "Dal", "El", "Fen", "Gal", "Hal", "Is", "Jor",
  "Kel", "Lum", "Mar", "Nef", "Or", "Pal", "Ros", "Sel", "Tam", "Ver",
]

const middles: List<Text> = ["a", "e", "i", "o", "u", "ia", "io", "ai", "ei", "y"]
const endings: List<Text> = ["", "n", "na", "ra", "s", "l", "th", "no", "sa", "m", "ko", "dy"]

// The multiplier shares no factor with the 2,400 names, so neighbors differ and no two birds match.
pub fn name_of(id: BirdId) -> Text {
  n = id * 1031 % (openings.size * middles.size * endings.size)
  rest = n / openings.size
  openings[n % openings.size] + middles[rest % middles.size] + endings[rest / middles.size]
}
