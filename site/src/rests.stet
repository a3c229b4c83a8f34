// The viewer can give a bird a rest, in which it keeps its place and is spared its turns.
import ./ibis { full_rest }
import ./sky { Sky }
import ./tallies { BirdId }

// This asks the lines who is in front, since a bird isn't told its leader until its first moment.
pub fn can_rest(sky: Sky, bird: BirdId) -> Bool {
  not sky.birds[bird].is_shirker
    and not sky.birds[bird].hangs_back
    and not sky.owes_amends(bird)
    and sky.skeins.all(skein => skein.line.front_bird() != bird)
}

// A bird that's resting already starts afresh.
pub fn give(edit sky: Sky, bird: BirdId) {
  if can_rest(sky, bird) { sky.birds[bird].rest_left = full_rest }
}

// Takes the latest moment off each rest, and ends those whose birds can rest no longer.
pub fn count_down(edit sky: Sky) {
  for id in 0..sky.birds.size {
    if not sky.birds[id].is_resting() { continue }
    sky.birds[id].rest_left = if can_rest(sky, id) { sky.birds[id].rest_left - 1 } else { 0 }
  }
}
