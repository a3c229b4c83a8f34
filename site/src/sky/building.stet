// How a sky begins.
part of sky

const shortest_limit = 15 * moments_per_second
const longest_limit = 24 * moments_per_second

// A sky of chevrons of many sizes, which are spread like the seeds of a sunflower.
pub fn Sky.new(seed: Int, count: Size = bird_count) -> Sky {
  claim result.is_whole() and result.has_limits_of_15_to_24_seconds() and result.has_no_rests()

  var rng = random.stream(seed, 1), chevrons = List<(Size, Vec2)>(), placed = 0
  while placed < count {
    size = Size(min(5 + rng.below(18) + rng.below(6) * rng.below(9), count - placed))
    outward = sqrt(F32(placed) / F32(bird_count))
    chevrons.push((size, direction(F32(chevrons.size) * golden_angle) * sky_reach * outward))
    placed += size
  }

  // They keep to themselves at first, or they'd all be merging at once as the viewer arrives.
  var sky = Sky.of(seed, chevrons)
  for edit skein in sky.skeins { skein.aloof_until = rng.between(11, 30) * moments_per_second }
  sky
}

// A sky of chevrons that have these sizes and centers. Each bird has a limit of its own.
pub fn Sky.of(seed: Int, chevrons: [(Size, Vec2)]) -> Sky {
  claim result.is_whole() and result.has_limits_of_15_to_24_seconds() and result.has_no_rests()

  var rng = random.new(seed), birds = List<Ibis>(), skeins = List<Skein>()
  for (size, center) in chevrons {
    invariant has_each_bird_once(skeins, birds.size) and every bird in birds { bird.rest_left == 0 }

    line = add_chevron(edit birds, size, center)
    skeins.push(Skein { line, whim: F32(rng.float()) * 1000 })
  }

  limits: List<Size> = List.filled_by(birds.size, _ => rng.between(shortest_limit, longest_limit))
  Sky {
    flock: Flock(limits, flock.full_strength * 4 / 5),
    reputations: Reputations(birds.size),
    birds,
    skeins,
    rng,
  }
}

// Turning by this much each time spreads points evenly round a center.
pub const golden_angle: F32 = 2.4

fn add_chevron(edit birds: List<Ibis>, size: Size, center: Vec2) -> Line {
  claim birds.size == old birds.size + size
  claim every bird: BirdId {
    result.birds.count_of(bird) == Int(old birds.size <= bird < birds.size)
  }

  (first, front) = (birds.size, size / 2)
  for place in 0..size {
    rank = F32(place - front)
    at = center + vec2(F32(size) * 0.3 - rank.abs(), rank) * spacing
    birds.push(Ibis(at, wingbeat: rank.abs() * 0.7 % 6))
  }

  ids: List<BirdId> = List.filled_by(size, place => first + place)
  prove every bird: BirdId { ids.count_of(bird) == Int(first <= bird < first + size) } by {
    counts_up(ids, first, bird)
  }

  Line(ids, front)
}
