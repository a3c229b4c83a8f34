// Turns the pointer, the keys and the buttons into requests, which wait for the next frame.
import shading { Vec2, vec2 }
import extra/gestures { Motion }
import widgets/shortcuts { Command }
import ./world { Request }

pub var is_paused = false
pub var shows_guide = false
pub var has_blown = false

var requests: List<Request> = []
var pointers = gestures.Pointers.new()
var is_panning = false

// Since the latest press, the middle of the fingers has moved this far, and they've spread this
// much farther from it.
var travel = Vec2.zero()
var spread: F32 = 0

var listener = shortcuts.Listener()

pub fn ask(request: Request) {
  @has_blown = @has_blown or request is :blow(_, _) | :blow_across
  @requests.push(request)
}

pub fn take_requests() -> List<Request> { replace(edit @requests, []) }

// ## The pointer

// A second finger makes the whole gesture a pan, so no wind is drawn as the fingers lift.
pub fn press(event: PointerEvent) {
  @is_panning = event.shift or event.button != 0 or @pointers.count() > 0
  (@travel, @spread) = (Vec2.zero(), 0)
  @pointers.press(event)
}

pub fn move(event: PointerEvent) {
  motion = @pointers.move(event) else return
  if @is_panning {
    pan_or_pinch(motion, vec2(F32(event.x), F32(event.y)))
  } else {
    ask(:blow(start_of(motion), end_of(motion)))
  }
}

// A pinch moves the fingers' middle by no more than it spreads them, give or take this many pixels.
const pinch_slack: F32 = 30

// Fingers report one at a time, so every step has some scale, and only the whole gesture tells a
// pan from a pinch. A pan is asked for apart from its scale, so that it lets go of a followed bird.
fn pan_or_pinch(motion: Motion, finger: Vec2) {
  (from, to, scale) = (start_of(motion), end_of(motion), F32(motion.scale))
  @travel += to - from
  @spread += (finger - to).length() * (1 - 1 / scale)
  if @travel.length() > @spread.abs() + pinch_slack {
    ask(:drag_view(from, to, 1))
    ask(:drag_view(to, to, scale))
  } else {
    ask(dragging(motion))
  }
}

pub fn lift(event: PointerEvent) {
  if @pointers.lift(event) and not @is_panning { ask(:tap(vec2(F32(event.x), F32(event.y)))) }
}

pub fn cancel(event: PointerEvent) { @pointers.cancel(event) }

pub fn turn_wheel(event: PointerEvent) { ask(dragging(gestures.wheel(event, always_zooms: true))) }

fn dragging(motion: Motion) -> Request {
  :drag_view(start_of(motion), end_of(motion), F32(motion.scale))
}

fn start_of(motion: Motion) -> Vec2 { end_of(motion) - vec2(F32(motion.dx), F32(motion.dy)) }

fn end_of(motion: Motion) -> Vec2 { vec2(F32(motion.x), F32(motion.y)) }

// ## Buttons and keys

pub type Action =
  | add_shirkers
  | find_bird
  | find_shirker
  | give_rest
  | raise_wind
  | let_go
  | pause
  | zoom_in
  | zoom_out
  | guide

pub const commands: List<Command<Action>> = [
  Command { id: :add_shirkers, label: "Add shirkers", keys: "s" },
  Command { id: :find_bird, label: "Follow the bird in the middle", keys: "b" },
  Command { id: :find_shirker, label: "Follow a shirker", keys: "f" },
  Command { id: :give_rest, label: "Let the followed bird rest", keys: "r" },
  Command { id: :let_go, label: "Stop following", keys: "escape" },
  Command { id: :raise_wind, label: "Raise a headwind", keys: "w" },
  Command { id: :pause, label: "Pause or fly on", keys: "p" },
  Command { id: :zoom_in, label: "Zoom in", keys: "i" },
  Command { id: :zoom_out, label: "Zoom out", keys: "o" },
  Command { id: :guide, label: "About this world", keys: "?" },
]

pub fn run(chosen: Action) {
  match chosen {
    :add_shirkers => ask(:add_shirkers)
    :find_bird => ask(:find_bird)
    :find_shirker => ask(:find_shirker)
    :give_rest => ask(:give_rest)
    :let_go => ask(:let_go)
    :raise_wind => ask(:blow_across)
    :pause => @is_paused = not @is_paused
    :zoom_in => ask(:zoom_by(1.7))
    :zoom_out => ask(:zoom_by(1 / 1.7))
    :guide => @shows_guide = true
  }
}

pub fn close_guide() { @shows_guide = false }

// The arrow keys pan, as they would in a window 800 pixels on a side. No button has a use for them,
// so they count as the page's own wherever the focus is.
pub fn press_key(event: KeyEvent) {
  if @listener.press(event, commands) is some(chosen) {
    run(chosen)
  } else if gestures.key(KeyEvent { ..event, target_is_self: true }, 800.0, 800.0) is some(motion) {
    ask(if motion.scale == 1.0 { dragging(motion) } else { :zoom_by(F32(motion.scale)) })
  }
}
