// Which birds can tell which others what they've heard.
import ./ibis { Ibis }
import ./tallies { BirdId }

const earshot_meters = 10.0

// The sky is cut into squares that are wider than earshot, so a bird need only listen to nine.
const square_meters = 11

// For each bird, the fair birds that are within earshot. A fair bird is among its own.
pub fn tellers(birds: [Ibis]) -> List<List<BirdId>> {
  var squares = Map<(Int, Int), List<BirdId>>()
  for id, bird in birds {
    squares.get_or_insert((square_of(bird.at.x), square_of(bird.at.y)), []).push(id)
  }

  birds.map(listener => tellers_of(listener, birds, squares))
}

fn tellers_of(
  listener: Ibis,
  birds: [Ibis],
  squares: Map<(Int, Int), List<BirdId>>,
) -> List<BirdId> {
  (column, row) = (square_of(listener.at.x), square_of(listener.at.y))
  var found = List<BirdId>()
  for x in column - 1..=column + 1 {
    for y in row - 1..=row + 1 {
      ids = squares.get((x, y)) else continue
      for id in ids {
        if tells(birds[id], listener) { found.push(id) }
      }
    }
  }

  found
}

fn square_of(meters: F32) -> Int {
  meters.to_int_clamped(-1_000_000, 1_000_000).floor_div(square_meters)
}

fn tells(teller: Ibis, listener: Ibis) -> Bool {
  (x, y) = (F64(teller.at.x) - F64(listener.at.x), F64(teller.at.y) - F64(listener.at.y))
  not teller.is_shirker and x * x + y * y <= earshot_meters * earshot_meters
}
