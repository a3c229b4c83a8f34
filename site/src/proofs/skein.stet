part of skein

proof fn no_places_are_negative(skeins: [Skein], bird: BirdId) {
  claim places_of(skeins, bird) >= 0
}

// A line only holds birds that exist.
proof fn lines_hold_real_birds(skeins: [Skein], count: Int, number: Int, place: Int) {
  about has_each_bird_once(skeins, count), skeins[number].line.birds[place]

  require has_each_bird_once(skeins, count)
  require 0 <= number < skeins.size, 0 <= place < skeins[number].line.birds.size

  claim skeins[number].line.birds[place] < count

  spec bird = skeins[number].line.birds[place]
  sum_without(skeins, number, skein => skein.line.birds.count_of(bird))
  no_places_are_negative(skeins.without(number), bird)
  prove places_of(skeins, bird) >= 1
}

// No bird is in two places.
pub proof fn places_differ(
  skeins: [Skein],
  count: Int,
  number: Int,
  place: Int,
  other: Int,
  spot: Int,
) {
  about has_each_bird_once(skeins, count),
    skeins[number].line.birds[place],
    skeins[other].line.birds[spot]

  require has_each_bird_once(skeins, count)
  require 0 <= number < skeins.size, 0 <= place < skeins[number].line.birds.size
  require 0 <= other < skeins.size, 0 <= spot < skeins[other].line.birds.size

  claim (number == other and place == spot)
    or skeins[number].line.birds[place] != skeins[other].line.birds[spot]

  spec bird = skeins[number].line.birds[place]
  spec rest = skeins.without(number)
  sum_without(skeins, number, skein => skein.line.birds.count_of(bird))
  no_places_are_negative(rest, bird)
  prove places_of(skeins, bird) <= 1
  if number != other {
    spec at = if other < number { other } else { other - 1 }
    sum_without(rest, at, skein => skein.line.birds.count_of(bird))
    no_places_are_negative(rest.without(at), bird)
  }
}

// Each bird is in some place.
pub proof fn has_a_place(skeins: [Skein], bird: BirdId) {
  require places_of(skeins, bird) >= 1
  claim any skein in skeins { skein.line.birds.has(bird) }
}
