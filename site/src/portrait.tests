import ./census { Census }
import ./shirkers
import ./staging { ahead, all_alike, behind, make_debt, make_grudge, pair, pass_word, sky_of }

test "every bird has a name of its own" {
  expect Set.of(List.filled_by(sky.bird_count, id => name_of(id))).size == sky.bird_count
}

test "a portrait gives each tally in seconds, with a grudge before the latest companion" {
  var scene = sky_of([5])
  make_debt(edit scene, 2, 0, 999)
  make_debt(edit scene, 2, 3, 60)
  make_debt(edit scene, 2, 1, 100)
  make_debt(edit scene, 1, 2, 40)
  portrait = Portrait.of(scene, 2)
  expect portrait.companions.map(row => (row.id, row.is_refused, row.refuses))
    == [(0, true, false), (1, false, false), (3, false, false)]
  expect (portrait.companions[1].given, portrait.companions[1].received) == (5, 2)
  expect Portrait.of(scene, 0).companions.map(row => row.refuses) == [true]
}

test "a portrait gives a limit that isn't a whole number of seconds as it is" {
  var scene = all_alike(sky_of([2]), limit: 319)
  make_debt(edit scene, 1, 0, 310)
  portrait = Portrait.of(scene, 1)
  expect not portrait.companions[0].is_refused
  expect "{portrait.limit_seconds}, {portrait.companions[0].given}" == "15.95, 15.50"
}

fn as_read(figure: Str) -> Int {
  ((figure.to_float() else panic("not a number")) * 20.0).round().to_int_clamped()
}

test "a portrait's figures show every moment of help, and explain whether it refuses" (
  limit: u8,
  got: u8,
  gave: u8,
) {
  var scene = sky_of([2])
  scene.flock = flock.Flock([limit, 999], 80_000)
  make_debt(edit scene, 1, 0, Int(got) + 1)
  make_debt(edit scene, 0, 1, Int(gave) * 2)
  (portrait, tally) = (Portrait.of(scene, 0), scene.flock.ledger.tally(0, 1))
  row = portrait.companions[0]
  (given, received) = (as_read("{row.given}"), as_read("{row.received}"))
  expect (given, received) == (tally.given, tally.received)
  expect as_read("{portrait.limit_seconds}") == limit
  expect row.is_refused == (given - received > limit)
}

test "a portrait says who is in front, who is in a wake and who is alone" {
  var scene = sky_of([5, 1])
  scene.step()
  expect doing(scene, 2) == "In front, leading 4 birds."
  expect doing(scene, 0) == "Riding {name_of(1)}’s wake."
  expect doing(scene, 5) == "Alone, and looking for a line."
}

// Flies the pair on to the end of this moment, and gives what their two cards then say.
fn doings_after(edit scene: Sky, moment: Int) -> (Text, Text) {
  for _ in scene.flock.moment..moment { scene.step() }
  (Portrait.of(scene, ahead).doing, Portrait.of(scene, behind).doing)
}

test "the portraits of a fair pair tell of their swap" {
  var scene = pair()
  expect doings_after(edit scene, 1).0 == "In front, leading 1 bird."
  expect doings_after(edit scene, 258) == ("Dropping back for a rest.", "Moving up to take a turn.")
  expect doings_after(edit scene, 298)
    == ("Riding {name_of(behind)}’s wake.", "In front, leading 1 bird.")
}

test "the portraits of a shirker and its leader tell of the offer, the refusal and the parting" {
  var scene = pair()
  expect shirkers.corrupt(edit scene, behind)
  expect doings_after(edit scene, 258)
    == ("Asking a shirker to take a turn.", "Ignoring an offer to swap.")
  expect doings_after(edit scene, 405)
    == ("Refusing to lead a debtor any longer.", "Refused, and out of the line.")
  expect doings_after(edit scene, 455)
    == ("Alone, and looking for a line.", "Alone, and looking for a line.")
}

fn standing(scene: Sky, id: BirdId) -> (Int?, Text?) {
  portrait = Portrait.of(scene, id)
  (portrait.hearers, portrait.counted.map(seconds => "{seconds}"))
}

test "a portrait says how many have heard of a bad name, and its count once the bird plays fair" {
  var scene = sky_of([2, 1, 1, 1], apart: 900)
  expect standing(scene, 1) == (none, none)
  make_grudge(edit scene, 2, 1)
  for listener in [3, 4] { pass_word(edit scene, 2, listener) }
  expect standing(scene, 1) == (3, none) and standing(scene, 2) == (none, none)
  shirkers.change_ways(edit scene, 1)
  expect standing(scene, 1) == (3, "0.00")

  lenders_rows = Portrait.of(scene, 2).companions
  for _ in 0..199 { scene.step() }
  expect standing(scene, 1) == (3, "9.95") and Census.of(scene).names_cleared == 0
  scene.step()
  expect standing(scene, 1) == (none, none) and Census.of(scene).names_cleared == 1
  expect Portrait.of(scene, 2).companions == lenders_rows
}
