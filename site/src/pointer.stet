// The pointer's hold on the wall, and the aim that stands in for it when the keys are used.
import extra/gestures
import ./presses
import ./stage

var pointers = gestures.Pointers.new()

// The latest press is no tap if it's the rest of a double press on a button, but it can still drag.
var may_tap = true

// Where a mouse is in the window.
var mouse: (F64, F64)? = none

// Where the keys last aimed, as a share of the window's width and height. It stands in for the
// mouse until that moves.
pub var aim = (0.5, 0.7)
pub var is_aiming = false

pub fn press(event: PointerEvent) {
  if event.button != 0 { return }
  @may_tap = presses.accept(event)
  @pointers.press(event)
}

pub fn move(event: PointerEvent) {
  @is_aiming = false
  @mouse = if event.touch { none } else { (event.x, event.y) }
  if @pointers.move(event) is some(motion) { stage.pan(motion) }
}

pub fn release(event: PointerEvent) {
  if @pointers.lift(event) and @may_tap { stage.tap(event.x, event.y) }
}

pub fn leave() { @mouse = none }

pub fn cancel(event: PointerEvent) { @pointers.cancel(event) }

// A finger that's on the wall mustn't tap or drag while a dialog shows.
pub fn let_go() { @pointers = gestures.Pointers.new() }

// Moves the aim by this many pixels.
pub fn nudge(across: F64, down: F64) {
  (width, height) = stage.world.camera.window()
  @aim = ((@aim.0 + across / width).clamp(0.0, 1.0), (@aim.1 + down / height).clamp(0.0, 1.0))
  @is_aiming = true
}

// If the aim isn't showing, this only shows it, so that nobody taps blind.
pub fn tap_at_aim() {
  (width, height) = stage.world.camera.window()
  if @is_aiming { stage.tap(@aim.0 * width, @aim.1 * height) }
  @is_aiming = true
}

// The pixel that's pointed at, if any, in a window of this size.
pub fn pixel(width: F64, height: F64) -> (F64, F64)? {
  if @is_aiming { some((@aim.0 * width, @aim.1 * height)) } else { @mouse }
}
