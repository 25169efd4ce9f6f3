// The page. It steps the world and draws it on each frame.
import browser
import gpu
import graphics
import extra/gestures
import widgets/dialog
import widgets/toasts
import widgets/tooltips
import ./art/painter { Painter }
import ./callout { Callout }
import ./copier { BrowserCopier, Copier }
import ./discarding
import ./keys
import ./opening { Opening }
import ./panel { Panel }
import ./pointer
import ./presses
import ./stage
import ./tally { Tally }
import ./toolbar { Toolbar }
import ./world { World }

with Copier = BrowserCopier {}

// A hanging that's been worked on is only replaced by "Discard". `step`, `give_way` and
// `give_way_to` claim that they leave such a hanging alone.
claim before stage.discard() { dialog.confirm returned true }
claim before stage.discard_for(_) { dialog.confirm returned true }
claim never uses World.replace except [World.hang_another, World.give_way_to, stage.discard_for]

claim never uses World.hang_another except [World.step, World.give_way, stage.discard]

// A hidden tab gets no frames, so the time between two of them is limited to this many seconds.
const longest_step = 0.25

var screen: HTMLCanvasElement? = none
var has_gpu: Bool? = none

// Everything waits for the panel, a link, or the question whether to discard the hanging.
live is_held = panel.is_open or opening.open_link.running or discarding.start_over.running

// A browser may take its GPU away, as after a long sleep, and then have none for a while.
task find_gpu {
  loop {
    @has_gpu = await gpu.start()
    if @has_gpu == true {
      await gpu.lost()
      @has_gpu = none
    }

    await sleep(2s)
  }
}

task play {
  run while @has_gpu == true and @screen is some(canvas)

  var painter = Painter(stage.world)
  var last_frame = await Window.next_frame()
  loop {
    now = await Window.next_frame()
    graphics.resize_to_display(canvas)
    seconds = if @is_held { 0.0 } else { min((now - last_frame) / 1000.0, longest_step) }
    (width, height) = (F64(canvas.client_width), F64(canvas.client_height))
    stage.step(seconds, width, height, pointer.pixel(width, height))
    last_frame = now
    if opening.share_done is none { painter.draw(stage.world, canvas) }
  }
}

fn pan_by_key(event: KeyEvent) {
  canvas = @screen else return

  // `gestures.key` leaves a control its own keys, but none of ours has a use for these.
  key = KeyEvent { ..event, target_is_self: true }
  stage.pan(gestures.key(key, F64(canvas.client_width), F64(canvas.client_height)) else return)
}

view Page() {
  <main
    class="dark"
    on.pointerdown={presses.note(event)}
    on.keydown={
      presses.ignore_held_escape(event)
      if @is_held { return }
      keys.press(event)
      pan_by_key(event)
    }
  >
    <canvas
      id="wall"
      role="img"
      aria-label="Colored cords plait themselves down from a bar, and divide around pebbles and beads."
      on.mount={@screen = element}
      tabindex="0"
      on.keydown.enter={if not event.repeat { pointer.tap_at_aim() }}
      on.pointerdown={pointer.press(event)}
      on.pointermove={pointer.move(event)}
      on.pointerleave={pointer.leave()}
      on.pointerup={pointer.release(event)}
      on.pointercancel={pointer.cancel(event)}
      on.wheel.prevent={stage.pan(gestures.wheel(event))}
    ></canvas>
    if pointer.is_aiming {
      <div
        class="aim"
        style.left="{pointer.aim.0 * 100.0}%"
        style.top="{pointer.aim.1 * 100.0}%"
      ></div>
    }
    if @has_gpu == false { <p class="notice">"This page needs WebGPU."</p> }
    <Tally/>
    <Toolbar/>
    <Callout/>
    if panel.is_open { <Panel/> }
    if opening.share_done is some(share) { <Opening share={share}/> }
    <dialog.ConfirmDialog/>
    <toasts.ToastList/>
    <tooltips.Tooltips/>
  </main>
}
