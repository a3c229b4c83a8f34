// A shirker rides any wake that it can, ignores every offer to swap, and never flies in front.
import shading { Camera2d }
import ./sky { Sky }
import ./tallies { BirdId }

pub const most_shirkers = 30

// A shirker that's left to fly alone until it's this weak gives in, and takes its turns.
const breaking_point: F32 = 0.22

pub fn count(sky: Sky) -> Size { sky.birds.count(bird => bird.is_shirker) }

// Returns false if there are too many already.
pub fn corrupt(edit sky: Sky, bird: BirdId) -> Bool {
  if count(sky) >= most_shirkers { return false }
  sky.birds[bird].is_shirker = true
  sky.birds[bird].rest_left = 0
  sky.reputations.restart_amends(bird)
  true
}

// Makes a shirker of a fair bird, near the middle of the view if there's one there.
pub fn introduce(edit sky: Sky, view: Camera2d) -> Bool {
  middle = view.top_left + view.size / 2
  central = sky.ids().filter(id => {
    not sky.birds[id].is_shirker
      and ((sky.birds[id].at - middle) / view.size).max_abs_component() < 0.28
  })

  chosen = sky.rng.choice(central) else sky.nearest_bird(middle, bird => not bird.is_shirker)
  chosen is some(bird) and corrupt(edit sky, bird)
}

pub fn change_ways(edit sky: Sky, bird: BirdId) {
  if sky.birds[bird].is_shirker {
    sky.birds[bird].is_shirker = false
  } else {
    _ = corrupt(edit sky, bird)
  }
}

// The first shirker after this bird, going round to the start if need be.
pub fn next(sky: Sky, after: BirdId?) -> BirdId? {
  all = sky.ids().filter(id => sky.birds[id].is_shirker)
  all.first_where(id => after is some(last) and id > last) else all.first()
}

pub fn give_in_if_spent(edit sky: Sky, bird: BirdId) {
  is_alone = sky.birds[bird].leader is none
  if is_alone and sky.flock.share_of_strength(bird) < breaking_point {
    sky.birds[bird].is_shirker = false
  }
}
