// The world that the page shows, and the pointer's hold on it.
import extra/gestures
import widgets/toasts
import ./cord { Dye }
import ./wording
import ./world { World }

pub var world = World(1)
pub live color_name = @world.palette().colors[@world.dye].name

var pointers = gestures.Pointers.new()

// Moves the world on, for a window of this size.
pub fn step(seconds: F64, width: F64, height: F64) {
  @world.camera.resize(width, height)
  @world.step(seconds)
}

pub fn press(event: PointerEvent) {
  if event.button == 0 { @pointers.press(event) }
}

pub fn drag(event: PointerEvent) {
  if @pointers.move(event) is some(motion) { pan(motion) }
}

pub fn release(event: PointerEvent) {
  if not @pointers.lift(event) { return }
  (x, y) = @world.camera.spot_under(event.x, event.y)
  @world.tap(x, y) catch refusal {
    toasts.show(wording.explain(refusal, @color_name), duration: 3s)
  }
}

pub fn cancel(event: PointerEvent) { @pointers.cancel(event) }

pub fn pan(motion: gestures.Motion) {
  front = @world.front()
  @world.camera.move(motion, front)
}

pub fn go_back() { @world.camera.go_back() }

pub fn choose(dye: Dye) { @world.dye = dye }
