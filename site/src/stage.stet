// The world that the page shows, and everything that changes it.
import page
import extra/gestures
import ./address
import ./callout
import ./hand { Tool }
import ./wording
import ./world { Pace, World }

pub var world = World(address.first_seed())

pub live color_name = if @world.hand.tool is :color(dye) {
  @world.palette().colors[dye].name
} else {
  ""
}

// Moves the world on, for a window of this size. The wall moves under the pixel that's pointed at,
// so its spot is found again on each frame.
pub fn step(seconds: F64, width: F64, height: F64, pointed_at: (F64, F64)?) {
  @world.camera.resize(width, height)
  was_plaiting = @world.phase == :plaiting
  @world.step(seconds)
  if was_plaiting and @world.phase != :plaiting { address.rewrite(@world) }
  @world.hand.hover = pointed_at.map(((x, y)) => @world.camera.spot_under(x, y))
}

// Uses what's in the hand at a pixel of the window.
pub fn tap(across: F64, down: F64) {
  callout.hide()
  (x, y) = @world.camera.spot_under(across, down)
  @world.tap(x, y) catch refusal {
    callout.show(wording.explain(refusal, @color_name), across, down)
    return
  }

  address.rewrite(@world)
}

// Takes back the newest tap, if there's one left.
pub fn undo() {
  if not @world.can_undo() { return }
  @world.undo() catch refusal {
    say_above_undo(wording.explain_undo(refusal))
    return
  }

  say_above_undo("Undone.")
  address.rewrite(@world)
}

// The tap's own spot may be out of view by now.
fn say_above_undo(text: Str) {
  button = page.rect("#undo") else panic("the tray has no Undo")
  callout.show(text, button.x + button.width / 2.0, button.y)
}

pub fn pan(motion: gestures.Motion) { @world.pan(motion) }

pub fn go_back() { @world.camera.go_back() }

pub fn choose(tool: Tool) { @world.hand.tool = tool }

pub fn toggle(pace: Pace) {
  @world.toggle(pace)
  if @world.pace == :paused { address.rewrite(@world) }
}

// These replace the hanging if that would lose no work, and return whether they did.
pub fn give_way() -> Bool { @world.give_way() }
pub fn give_way_to(next: World) -> Bool { @world.give_way_to(next) }

// These lose any work, so app.stet claims that they only follow a yes.
pub fn discard() {
  @world.hang_another()
  address.rewrite(@world)
}

pub fn discard_for(next: World) { @world.replace(next) }
