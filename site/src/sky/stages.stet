// The stages of one step, in their order. Forgetting has a file of its own.
part of sky

const moments_between_tellings = 20

// Each skein looks about it a few times a second, and makes for another or else roams.
fn Sky.steer(edit self) {
  claim @has_only_moved_in_bounds(old self)

  var airspaces = @skeins.map(skein => skein.airspace(@birds))
  for number in reverse 0..@skeins.size {
    if not @is_due(number, 8) { continue }
    match meetings.nearest_berth(self, number, airspaces) {
      some(berth) if berth.is_reached() => {
        meetings.join(edit self, number, berth)
        _ = airspaces.swap_remove(number)
      }
      some(berth) => {
        host_velocity = @birds[@skeins[berth.host].line.front_bird()].post.velocity
        @skeins[number].course = berth.course(host_velocity, @skeins[number].line.size())
      }
      none => @skeins[number].roam(airspaces[number], airspaces, @time())
    }
  }
}

fn Sky.reorder_lines(edit self) {
  claim @has_only_moved_in_bounds(old self)

  for number in 0..@skeins.size {
    // This line is about to break, and a swap mustn't smooth that over.
    if @skeins[number].line.refused_place(@flock.ledger) is not none { continue }
    turns.take_turns(edit @skeins[number].line, edit @birds, @flock, @reputations)
    if @owes_amends(@skeins[number].line.front_bird()) { continue }
    amends.come_forward(edit @skeins[number].line, edit @birds, @reputations)
    if @is_due(number, moments_per_second) { turns.even_up(edit @skeins[number].line, edit @birds) }
  }
}

fn Sky.part(edit self) {
  proved require @is_whole()
  claim @has_only_moved_in_bounds(old self) and @is_settled(@flock.ledger)

  for number in 0..@skeins.size {
    partings.move_on_if_unridden(edit self, number)
    if @is_due(number, moments_per_second / 2) { partings.consider_leaving(edit self, number) }
    if @is_due(number, moments_per_second / 2) { partings.tear(edit self, number) }
    if @is_due(number, 5 * moments_per_second) { partings.thin_out(edit self, number) }
  }

  partings.break_refused_lines(edit self)
}

// Tells each bird whom it follows, now that the lines are settled for this moment.
fn Sky.assign_leaders(edit self) {
  proved require @is_whole() and @is_settled(@flock.ledger)
  claim @has_only_moved_in_bounds(old self) and identical(@skeins, old @skeins)
  claim every id, bird in @birds {
    if bird.leader is some(leader) {
      leader < @birds.size and not @flock.ledger.refuses(leader, id)
    }
  }

  claim follow_their_lines(@birds, @skeins)
  claim every id, bird in @birds { hangs_back_when_due(bird, id, @flock.ledger) }

  for number, skein in @skeins {
    invariant every done in 0..number {
      are_told(@birds, @skeins[done].line, @skeins[done].line.size(), @flock.ledger)
    }

    for place, id in skein.line.birds {
      edit bird = @birds[id]
      bird.leader = skein.line.ahead_of(place).map(ahead => skein.line.birds[ahead])
      bird.hangs_back = not bird.is_shirker
        and bird.leader is some(leader)
        and turns.owes_too_much(@flock, leader, id)
    }
  }
}

fn Sky.move_birds(edit self) {
  claim @has_only_moved_in_bounds(old self) and identical(@skeins, old @skeins)
  claim follow_alike(@birds, old @birds)

  time = @time()
  for skein in @skeins { skein.move_posts(edit @birds, time) }
  for edit bird in @birds {
    bird.headwind = @wind.strength_at(bird.at)
    bird.fly(
      if bird.headwind > 0 { turbulence(bird.at, time) * bird.headwind } else { Vec2.zero() }
    )
  }
}

fn turbulence(at: Vec2, time: F32) -> Vec2 {
  eddy = at * 0.35 + vec2(time * 1.2, 0)
  (vec2(noise(eddy), noise(eddy + 31)) - 0.5) * 3.6
}

// Only the wings move, so the birds stay where the rules saw them.
fn Sky.flap_wings(edit self) {
  claim identical(self, Sky { ..old self, birds: @birds }) and @birds.size == old @birds.size
  claim every id, was in old @birds {
    identical(@birds[id], Ibis { ..was, wingbeat: @birds[id].wingbeat })
  }

  for id, helper in @flock.helpers { @birds[id].flap(helper is not none) }
}

// All that changes is that some shirkers who follow nobody now play fair.
fn Sky.let_spent_shirkers_give_in(edit self) {
  claim identical(self, Sky { ..old self, birds: @birds }) and @birds.size == old @birds.size
  claim every id, was in old @birds {
    identical(@birds[id], was)
      or (was.leader is none and identical(@birds[id], Ibis { ..was, is_shirker: false }))
  }

  for id in 0..@birds.size {
    if @birds[id].is_shirker { shirkers.give_in_if_spent(edit self, id) }
  }
}

// Telling comes first, since a bird only tells what it had heard before this moment.
fn Sky.update_reputations(edit self) {
  if @flock.moment % moments_between_tellings == 0 { @reputations.spread(@birds) }
  @reputations.note_grudges(@flock)
  @reputations.count_amends(@birds, @flock.helpers)
}
