part of skein

proof fn no_places_are_negative(skeins: [Skein], bird: BirdId) {
  claim places_of(skeins, bird) >= 0
}

// A line only holds birds that exist.
proof fn lines_hold_real_birds(skeins: [Skein], count: Int, number: Int, place: Int) {
  about has_each_bird_once(skeins, count), skeins[number].line.birds[place]

  require has_each_bird_once(skeins, count)
  require 0 <= number < skeins.size, 0 <= place < skeins[number].line.birds.size

  claim skeins[number].line.birds[place] < count

  spec bird = skeins[number].line.birds[place]
  sum_without(skeins, number, skein => skein.line.birds.count_of(bird))
  no_places_are_negative(skeins.without(number), bird)
  prove places_of(skeins, bird) >= 1
}
