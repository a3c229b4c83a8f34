part of skein

// A line only holds birds that exist.
proof fn lines_hold_real_birds(skeins: [Skein], count: Int, number: Int, place: Int) {
  about has_each_bird_once(skeins, count), skeins[number].line.birds[place]

  require has_each_bird_once(skeins, count)
  require 0 <= number < skeins.size, 0 <= place < skeins[number].line.birds.size

  claim skeins[number].line.birds[place] < count
}

// No bird is in two places.
proof fn places_differ(
  skeins: [Skein],
  count: Int,
  number: Int,
  place: Int,
  other: Int,
  spot: Int,
) {
  about has_each_bird_once(skeins, count),
    skeins[number].line.birds[place],
    skeins[other].line.birds[spot]

  require has_each_bird_once(skeins, count)
  require 0 <= number < skeins.size, 0 <= place < skeins[number].line.birds.size
  require 0 <= other < skeins.size, 0 <= spot < skeins[other].line.birds.size

  claim (number == other and place == spot)
    or skeins[number].line.birds[place] != skeins[other].line.birds[spot]
}
