// A bird that has a bad name and plays fair owes amends, which are 10 s of help given from the
// front of a line. The page says that it "owes a turn", but in the code a turn is the ordinary
// spell before a swap. This gets the bird to the front, and reputations.stet keeps its count.
import shading { vec2 }
import ./ibis { Ibis, have_kept_in_bounds, have_same_shirkers_and_rests }
import ./line { Line, Place }
import ./reputations { Reputations }

// A bird that's flying up its line takes the front once it's within this many meters of its mark.
const arrival: F32 = 2

// Of the birds that owe amends, the nearest to the front flies up the outside of its arm. It keeps
// its place in the line until it arrives, and then each bird that it has passed drops back by one.
pub fn come_forward(edit line: Line, edit birds: [Ibis], reputations: Reputations) {
  claim is_permutation(line.birds, old line.birds)
    and have_same_shirkers_and_rests(birds, old birds)
  claim have_kept_in_bounds(birds, old birds)

  front_bird = line.front_bird()
  front_post = birds[front_bird].post.at

  // A bird that's refusing another finishes first, or its refusal's red ring would vanish at once.
  id = line.birds
      .filter(bird => reputations.owes_amends(birds, bird) and birds[bird].act != :refusing)
      .min_by(bird => (birds[bird].at - front_post).length_squared())
    else return
  var place: Place = line.birds.find(id) else panic("it's one of this line's birds")
  mark = front_post + vec2(1, if place < line.front { -2 } else { 2 })

  // The mark moves, so the bird is aimed afresh in each moment. Nothing has to call it off, since
  // the act soon lapses if another bird is picked, or this one shirks again.
  if (birds[id].at - mark).length() > arrival {
    birds[id].begin(:overtaking, swerve: mark - birds[id].post.at)
    return
  }

  birds[id].begin(:moving_up)
  birds[front_bird].begin(:dropping_back)
  while line.ahead_of(place) is some(ahead) {
    passed = line.birds[ahead]
    (birds[passed].post, birds[id].post) = (birds[id].post, birds[passed].post)
    line.trade(place)
    place = ahead
  }
}
