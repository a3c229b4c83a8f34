// The sky and the viewer's place in it.
import shading { Vec2, vec2 }
import ./camera { Camera }
import ./extents { widest_brush }
import ./flock { Flock }
import ./ibis { moment_seconds }
import ./plumage
import ./rests
import ./shirkers
import ./sky { Sky }
import ./tallies { BirdId }

const head_start_seconds: F32 = 12
const shirkers_at_a_time = 3
const following_zoom: F32 = 3.6

// A tap picks a bird within this many pixels, or farther if the birds are drawn larger than that.
const tap_reach: F32 = 40

// The sky moves in whole moments, so it's kept `lag` seconds ahead of what's drawn.
pub type World {
  pub readonly sky: Sky,
  pub camera: Camera = Camera {},
  pub readonly lag: F32 = 0,
  pub readonly followed: BirdId? = none,
}
  // Whatever the viewer does, every bird is in just one line.
  claim @sky.is_whole()
  claim @sky.has_limits_of_15_to_24_seconds()
  claim every id, bird in @sky.birds { bird.rest_left == 0 or @sky.allows_rest(id) }
  claim every bird in @sky.birds { bird.rest_left == 0 or not bird.hangs_back }

// What the viewer can do. Points are in CSS pixels, from the window's top left corner.
pub type Request =
  | blow(from: Vec2, to: Vec2)
  | blow_across
  | drag_view(from: Vec2, to: Vec2, scale: F32)
  | zoom_by(F32)
  | add_shirkers
  | tap(Vec2)
  | follow(BirdId)
  | find_bird
  | find_shirker
  | let_go
  | change_ways
  | give_rest

// The viewer arrives a little way into the flight, when the birds have begun to tire and swap.
pub fn World.new(seed: Int) -> World {
  var world = World { sky: Sky(seed) }
  world.advance(head_start_seconds)
  world
}

// The time of what's drawn, in seconds.
pub fn World.time(self) -> F32 { @sky.time() - @lag }

// The camera still moves while the flight is paused.
pub fn World.advance(edit self, seconds: F32, is_paused: Bool = false) {
  // The flock only flies by whole steps of the sky, for which the rules are proved.
  claim @sky.flock.moment == old @sky.flock.moment + Sky.step.calls.size

  // Nor does a bird make room between those steps.
  claim never uses Flock.make_room except [Sky.step]

  // No rest outlasts its time, however many moments go by.
  claim every id, bird in @sky.birds {
    flown = @sky.flock.moment - old @sky.flock.moment
    bird.rest_left == 0 or bird.rest_left == (old @sky.birds)[id].rest_left - flown
  }

  if not is_paused { @lag -= seconds }
  while @lag < 0 {
    @sky.step()
    @lag += moment_seconds
  }

  @camera.glide(seconds, @sky.birds, @followed.map(id => @sky.birds[id].place_before(@lag)))
}

pub fn World.obey(edit self, request: Request) {
  // The viewer can't change a strength, a tally or a line, except through how the birds respond.
  claim identical(@sky.flock, old @sky.flock) and identical(@sky.skeins, old @sky.skeins)

  // Only a press gives a rest, of just 10 s and to the followed bird, and only shirking ends one.
  claim every id, bird in @sky.birds {
    if request is :give_rest and @followed == some(id) and @sky.allows_rest(id) {
      bird.rest_left == 200
    } else {
      bird.rest_left == if bird.is_shirker { 0 } else { (old @sky.birds)[id].rest_left }
    }
  }

  match request {
    :blow(from, to) => @blow(from, to)
    :blow_across => @blow(@camera.window * vec2(0.7, 0.15), @camera.window * vec2(0.62, 0.85))
    :drag_view(from, to, scale) => {
      if scale == 1 and from != to { @followed = none }
      @camera.drag(from, to, scale)
    }
    :zoom_by(scale) => @camera.zoom_to(@camera.wanted_zoom * scale)
    :add_shirkers => {
      for _ in 0..shirkers_at_a_time { _ = shirkers.introduce(edit @sky, @camera.view()) }
    }
    :tap(point) => if @bird_near(point) is some(bird) { @follow(bird) } else { @let_go() }
    :follow(bird) => @follow(bird)
    :find_bird => if @sky.nearest_bird(@camera.center, _ => true) is some(bird) { @follow(bird) }
    :find_shirker => if shirkers.next(@sky, @followed) is some(bird) { @follow(bird) }
    :let_go => @let_go()
    :change_ways => if @followed is some(bird) { shirkers.change_ways(edit @sky, bird) }
    :give_rest => if @followed is some(bird) { rests.give(edit @sky, bird) }
  }
}

// The brush is about the same size on the screen at any zoom.
fn World.blow(edit self, from: Vec2, to: Vec2) {
  radius = (120 / @camera.pixels_per_meter()).clamp(9, widest_brush)
  @sky.wind.blow(@camera.place_under(from), @camera.place_under(to), radius)
}

// A bird that's drawn under the point comes before one that's only near it.
fn World.bird_near(self, point: Vec2) -> BirdId? {
  (at, pixel_size) = (@camera.place_under(point), 1 / @camera.pixels_per_meter())
  (figures, reach) = (plumage.figures(@sky, @lag), max(tap_reach * pixel_size, plumage.radius))
  @sky.ids()
    .filter(id => (figures[id].at - at).length() < reach)
    .min_by(id => (not figures[id].covers(at, pixel_size), (figures[id].at - at).length_squared()))
}

fn World.follow(edit self, bird: BirdId) {
  if @followed is none { @camera.zoom_to(max(@camera.wanted_zoom, following_zoom)) }
  @followed = bird
}

fn World.let_go(edit self) {
  if @followed.take() is not none { @camera.zoom_to(min(@camera.wanted_zoom, 1)) }
}
