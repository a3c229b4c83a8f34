import random
import shading { vec2 }
import ./line { Line }
import ./shirkers
import ./sky { Sky }
import ./staging { all_alike, make_grudge, sky_of, step_until }

test "a shirker gets a bad name in the moment that a grudge begins, and just its leader has heard" {
  var sky = sky_of([2])
  expect shirkers.corrupt(edit sky, 0)
  step_until(edit sky, 30, now => now.flock.ledger.refuses(1, 0), check: now => {
    expect now.reputations.has_bad_name(0) == now.flock.ledger.refuses(1, 0)
  })

  expect sky.reputations.hearers(0) == [1] and not sky.reputations.has_bad_name(1)
}

test "the bird with a second grudge joins those who have heard" {
  var sky = sky_of([1, 1, 1, 1])
  for lender in [3, 1] { make_grudge(edit sky, lender, 2) }
  expect sky.reputations.hearers(2) == [1, 3]
}

// Birds 0 to 3 fly in a row, and this shirker rides the wake of bird 0.
const rider: BirdId = 4

fn row_with_grudge_in(moment: Size) -> Sky {
  var sky = all_alike(sky_of([1, 1, 1, 1, 1]), limit: moment - 1)
  sky.skeins[0].line = Line([0, rider])
  _ = sky.skeins.pop()
  expect shirkers.corrupt(edit sky, rider)
  sky
}

// The birds are held in their places, and kept from joining up.
fn step_in_row(edit sky: Sky) {
  for id, at in [vec2(0, 0), vec2(0, 9), vec2(0, 18), vec2(0, 29), vec2(-1.5, 1)] {
    sky.birds[id] = Ibis { ..Ibis(at), is_shirker: sky.birds[id].is_shirker }
  }

  for edit skein in sky.skeins { skein.aloof_until = 9999 }
  sky.step()
}

// Expects that the first birds of the row have heard, each from its own moment on, and no others.
fn expect_heard_from(sky: Sky, moments: [Int]) {
  expect sky.reputations.hearers(rider)
    == sky.ids()[..moments.count(moment => moment <= sky.flock.moment)]
}

test "word goes one hop of up to 10 m at the end of every twentieth moment" {
  moments = each([105, 120, 140], [119, 120, 140], [120, 140, 160])
  var sky = row_with_grudge_in(moments[0])
  for _ in 0..400 {
    step_in_row(edit sky)
    expect_heard_from(sky, moments)
  }
}

test "a shirker hears, but doesn't tell until it plays fair" {
  var sky = row_with_grudge_in(105)
  expect shirkers.corrupt(edit sky, 1)
  for _ in 0..200 {
    if sky.flock.moment == 150 { shirkers.change_ways(edit sky, 1) }
    step_in_row(edit sky)
    expect_heard_from(sky, [105, 120, 160])
  }

  expect not sky.reputations.has_bad_name(1)
}

test "a bird tells all the names that it has heard, however many, and they aren't tallies" {
  var sky = sky_of(List.filled(22, 1), apart: 300)
  sky.birds[1] = Ibis(sky.birds[0].at + vec2(0, 9))
  for shirker in 2..22 { make_grudge(edit sky, 0, shirker) }
  sky.reputations.spread(sky.birds)
  for shirker in 2..22 { expect sky.reputations.hearers(shirker) == [0, 1] }
  expect sky.flock.ledger.memories[1].tallies.is_empty()
}

// The rules of bad names, written plainly. `heard` has a (listener, subject) for each thing heard.
type Model { heard: Set<(BirdId, BirdId)> = Set(), counts: List<Int>, cleared: Int = 0 }

fn Model.follow_step(edit self, before: Sky, sky: Sky) {
  earlier = copy @heard
  for bird in sky.ids() {
    for listener in sky.ids() {
      is_told = sky.flock.moment % 20 == 0 and listener != bird and sky.ids().any(teller => {
        distance = (sky.birds[teller].at - sky.birds[listener].at).length()
        earlier.has((teller, bird)) and not sky.birds[teller].is_shirker and distance <= 10
      })

      has_begun =
        sky.flock.ledger.refuses(listener, bird) and not before.flock.ledger.refuses(listener, bird)
      if is_told or has_begun { @heard.add((listener, bird)) }
    }

    is_helping_in_front =
      sky.skeins.any(skein => skein.line.front_bird() == bird) and sky.flock.helpers.has(some(bird))
    if is_helping_in_front and @heard.any(pair => pair.1 == bird) { @counts[bird] += 1 }
    if sky.birds[bird].is_shirker { @counts[bird] = 0 }
    if @counts[bird] == 200 {
      @heard.retain(pair => pair.1 != bird)
      @counts[bird] = 0
      @cleared += 1
    }
  }
}

test "names are heard and cleared just as a plain model says, while the viewer turns birds" {
  set_time_limit(2m)
  seed = each(1..5)
  var viewer = random.new(seed), sky = Sky(seed, count: 40)
  var model = Model { counts: List.filled(40, 0) }
  for _ in 0..3 * 60 * moments_per_second {
    if viewer.below(100) == 0 { shirkers.change_ways(edit sky, viewer.below(8) * 5) }
    before = copy sky
    sky.step()
    model.follow_step(before, sky)
    for bird in sky.ids() {
      hearers = sky.ids().filter(listener => model.heard.has((listener, bird)))
      expect sky.reputations.hearers(bird) == hearers
      expect sky.reputations.has_bad_name(bird) == not hearers.is_empty()
      expect sky.reputations.counted(bird) == model.counts[bird]
    }
  }

  expect sky.reputations.cleared == model.cleared > 0
}
