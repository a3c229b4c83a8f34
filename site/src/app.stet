// The page, which moves the world on and draws it at each frame.
import browser
import gpu
import graphics
import shading { vec2 }
import widgets/tooltips
import ./card { Card }
import ./census { Census }
import ./controls
import ./guide { Guide, Hint }
import ./portrait { Portrait }
import ./readout { Readout }
import ./scene
import ./toolbar { Toolbar }
import ./world { World }

// A hidden tab gets no frames, and the world shouldn't race to catch up afterward.
const longest_frame_ms = 250.0

// Figures that changed at every frame couldn't be read.
const report_period_ms = 240.0

var screen: HTMLCanvasElement? = none
var has_gpu: Bool? = none
var census: Census? = none
var followed: Portrait? = none
var has_followed = false

// A browser may take its GPU away, as after a long sleep, and then have none for a while.
task find_gpu {
  loop {
    @has_gpu = await gpu.start()
    if @has_gpu == true {
      await gpu.lost()
      @has_gpu = none
    }

    await sleep(2s)
  }
}

// The world keeps nothing on the GPU, so it only waits while there isn't one.
task play {
  run while @screen is some(canvas)

  var world = World(1)
  var last_frame = await Window.next_frame(), next_report = 0.0
  loop {
    now = await Window.next_frame()
    seconds = F32(min(now - last_frame, longest_frame_ms) / 1000.0)
    last_frame = now
    if @has_gpu != true { continue }

    graphics.resize_to_display(canvas)
    world.camera.window = vec2(F32(max(canvas.client_width, 1)), F32(max(canvas.client_height, 1)))
    requests = controls.take_requests()
    for request in requests { world.obey(request) }
    world.advance(seconds, is_paused: controls.is_paused)
    scene.draw(world, canvas)
    if now >= next_report or not requests.is_empty() {
      @census = Census.of(world.sky)
      @followed = world.followed.map(id => Portrait.of(world.sky, id))
      @has_followed = @has_followed or world.followed is not none
      next_report = now + report_period_ms
    }
  }
}

view Page() {
  <main class="dark" on.keydown={controls.press_key(event)}>
    <canvas
      role="img"
      aria-label="Thousands of ibises, flying in chevrons over the land."
      on.mount={@screen = element}
      on.pointerdown={controls.press(event)}
      on.pointermove={controls.move(event)}
      on.pointerup={controls.lift(event)}
      on.pointercancel={controls.cancel(event)}
      on.wheel.prevent={controls.turn_wheel(event)}
      on.contextmenu={event.prevent_default()}
    ></canvas>
    if @has_gpu == false {
      <p class="no-gpu panel" role="alert">"This page needs WebGPU."</p>
    } else if @census is some(census) {
      <Readout census={census}/>
      if @followed is some(bird) {
        <Card bird={bird} has_room={census.has_room()}/>
      } else {
        <Hint shirkers={census.shirkers} has_followed={@has_followed}/>
      }
      <Toolbar census={census}/>
    }
    if controls.shows_guide { <Guide/> }
    <tooltips.Tooltips/>
  </main>
}
