// The world that the page shows, and the pointer's hold on it.
import extra/gestures
import ./world { World }

pub var world = World(1)
var pointers = gestures.Pointers.new()

// Moves the world on, for a window of this size.
pub fn step(seconds: F64, width: F64, height: F64) {
  @world.camera.resize(width, height)
  @world.step(seconds)
}

pub fn press(event: PointerEvent) {
  if event.button == 0 { @pointers.press(event) }
}

pub fn drag(event: PointerEvent) {
  if @pointers.move(event) is some(motion) { pan(motion) }
}

pub fn release(event: PointerEvent) { @pointers.lift(event) }

pub fn cancel(event: PointerEvent) { @pointers.cancel(event) }

pub fn pan(motion: gestures.Motion) {
  front = @world.front()
  @world.camera.move(motion, front)
}

pub fn go_back() { @world.camera.go_back() }
