// The world that the page shows, and the pointer's hold on it.
import router
import extra/gestures
import widgets/toasts
import ./hand { Tool }
import ./wording
import ./world { Pace, World }

pub var world = World(first_seed())

pub live color_name = if @world.hand.tool is :color(dye) {
  @world.palette().colors[dye].name
} else {
  ""
}

var pointers = gestures.Pointers.new()

// Where a mouse is in the window. The wall moves under it, so the spot is found on each frame.
var mouse: (F64, F64)? = none

// An address such as "/?seed=7" always begins with the same hanging.
fn first_seed() -> u16 {
  u16.wrap((router.query("seed") else "").to_int() else Random.below(65_536))
}

// Moves the world on, for a window of this size.
pub fn step(seconds: F64, width: F64, height: F64) {
  @world.camera.resize(width, height)
  @world.step(seconds)
  @world.hand.hover = @mouse.map(((x, y)) => @world.camera.spot_under(x, y))
}

pub fn press(event: PointerEvent) {
  if event.button == 0 { @pointers.press(event) }
}

pub fn move(event: PointerEvent) {
  @mouse = if event.touch { none } else { (event.x, event.y) }
  if @pointers.move(event) is some(motion) { pan(motion) }
}

pub fn release(event: PointerEvent) {
  if not @pointers.lift(event) { return }
  (x, y) = @world.camera.spot_under(event.x, event.y)
  @world.tap(x, y) catch refusal {
    toasts.show(wording.explain(refusal, @color_name), duration: 3s)
  }
}

pub fn leave() { @mouse = none }

pub fn cancel(event: PointerEvent) { @pointers.cancel(event) }

pub fn pan(motion: gestures.Motion) { @world.pan(motion) }

pub fn hang_another() { @world.hang_another() }

pub fn go_back() { @world.camera.go_back() }

pub fn choose(tool: Tool) { @world.hand.tool = tool }

// Switches to this pace, or back from it to the usual one.
pub fn toggle(pace: Pace) {
  @world.pace = if @world.pace == pace { :steady } else { pace }
}
