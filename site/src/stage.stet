// The world that the page shows, and the pointer's hold on it.
import browser { window }
import page
import router
import extra/gestures
import widgets/dialog
import widgets/toasts
import ./callout
import ./copier { Copier }
import ./hand { Tool }
import ./link
import ./origin { Origin }
import ./palette { PaletteNumber }
import ./presses
import ./replay { Replay }
import ./threading { Threading }
import ./wording
import ./world { Pace, World }

pub var world = World(first_seed())

pub live color_name = if @world.hand.tool is :color(dye) {
  @world.palette().colors[dye].name
} else {
  ""
}

pub var is_threading = false

// How much of a link has been plaited again, from 0.0 to 1.0, while one is being opened.
pub var opening: F64? = none

// Everything waits for the panel, a link, or the question whether to discard the hanging.
pub live is_held = @is_threading or open_link.running or start_over.running

var pointers = gestures.Pointers.new()

// The latest press is no tap if it's the rest of a double press on a button, but it can still drag.
var may_tap = true

// Where a mouse is in the window. The wall moves under it, so the spot is found on each frame.
var mouse: (F64, F64)? = none

// Where the keys last aimed, as a share of the window's width and height. It stands in for the
// mouse until that moves.
pub var aim = (0.5, 0.7)
pub var is_aiming = false

// An address such as "/?seed=7" always begins with the same hanging.
fn first_seed() -> u16 {
  u16.wrap((router.query("seed") else "").to_int() else Random.below(65_536))
}

// The address holds a hanging that's been worked on, so that a reload keeps it.
fn rewrite_address() {
  if @world.is_worked_on {
    router.replace("/#{link.write(@world.record())}")
  } else if not router.fragment().is_empty() {
    router.replace("/")
  }
}

// A link that's pasted over this page's own address doesn't load the page again.
task follow_address {
  restart on router.fragment()

  if router.arrival != :replaced { open_link(router.fragment()) }
}

action open_link(text: Text) {
  restart if running

  if not text.is_empty() {
    if await reopened(text) is some(next) {
      _ = await offer(next)
    } else {
      // A page that has just loaded has a fresh hanging already.
      if router.arrival != :loaded { _ = @world.give_way() }
      toasts.show("That link can't be opened.", kind: :error, duration: 15s)
    }
  }

  rewrite_address()
}

// The hanging that a link holds. The page has a turn between each part of the work and the next.
fn reopened(text: Str) -> World? {
  var replay = Replay(try link.read(text))
  let_go()
  on_exit(() => @opening = none)
  loop {
    @opening = replay.share_done()
    await sleep(1ms)
    var next = (replay.advance() catch _ { return none }) else continue
    next.frame(F64(Window.size().0), F64(Window.size().1))
    return next
  }
}

pub action copy_link() {
  skip if running

  if await Copier.write("{window.origin}/#{link.write(@world.record())}") is :copied {
    toasts.show("Link copied.", kind: :success)
  } else {
    toasts.show("The link couldn't be copied.", kind: :error)
  }
}

// Moves the world on, for a window of this size.
pub fn step(seconds: F64, width: F64, height: F64) {
  @world.camera.resize(width, height)
  was_plaiting = @world.phase == :plaiting
  @world.step(if @is_held { 0.0 } else { seconds })
  if was_plaiting and @world.phase != :plaiting { rewrite_address() }
  pointer = if @is_aiming { some((@aim.0 * width, @aim.1 * height)) } else { @mouse }
  @world.hand.hover = pointer.map(((x, y)) => @world.camera.spot_under(x, y))
}

pub fn press(event: PointerEvent) {
  if event.button != 0 { return }
  @may_tap = presses.accept(event)
  @pointers.press(event)
}

pub fn move(event: PointerEvent) {
  @is_aiming = false
  @mouse = if event.touch { none } else { (event.x, event.y) }
  if @pointers.move(event) is some(motion) { pan(motion) }
}

pub fn release(event: PointerEvent) {
  if @pointers.lift(event) and @may_tap { tap(event.x, event.y) }
}

// Moves the aim by this many pixels.
pub fn nudge(across: F64, down: F64) {
  (width, height) = @world.camera.window()
  @aim = ((@aim.0 + across / width).clamp(0.0, 1.0), (@aim.1 + down / height).clamp(0.0, 1.0))
  @is_aiming = true
}

// If the aim isn't showing, this only shows it, so that nobody taps blind.
pub fn tap_at_aim() {
  (width, height) = @world.camera.window()
  if @is_aiming { tap(@aim.0 * width, @aim.1 * height) }
  @is_aiming = true
}

// Uses what's in the hand at a pixel of the window.
fn tap(across: F64, down: F64) {
  callout.hide()
  (x, y) = @world.camera.spot_under(across, down)
  @world.tap(x, y) catch refusal {
    callout.show(wording.explain(refusal, @color_name), across, down)
    return
  }

  rewrite_address()
}

// Takes back the newest tap, if there's one left.
pub fn undo() {
  if not @world.can_undo() { return }
  @world.undo() catch refusal {
    say_above_undo(wording.explain_undo(refusal))
    return
  }

  say_above_undo("Undone.")
  rewrite_address()
}

// The tap's own spot may be out of view by now.
fn say_above_undo(text: Str) {
  button = page.rect("#undo") else panic("the tray has no Undo")
  callout.show(text, button.x + button.width / 2.0, button.y)
}

pub fn leave() { @mouse = none }

pub fn cancel(event: PointerEvent) { @pointers.cancel(event) }

pub fn pan(motion: gestures.Motion) { @world.pan(motion) }

// Begins another hanging, but asks first if this one has been worked on.
pub action start_over() {
  skip if running

  if @world.give_way() { return }
  if await is_discard_agreed() { discard() }
}

fn is_discard_agreed() -> Bool {
  let_go()
  await dialog.confirm(
    "Discard this hanging?",
    accept: "Discard",
    decline: "Keep it",
    is_destructive: true,
  )
}

// A finger that's on the wall mustn't tap or drag while a dialog shows.
fn let_go() { @pointers = gestures.Pointers.new() }

fn discard() {
  @world.hang_another()
  rewrite_address()
}

// Shows the next hanging, but asks first if this one has been worked on. Returns whether it did.
fn offer(next: World) -> Bool {
  if @world.give_way_to(next) { return true }
  if not await is_discard_agreed() { return false }
  discard_for(next)
  true
}

fn discard_for(next: World) { @world.replace(next) }

pub fn open_panel() {
  let_go()
  @is_threading = true
}

pub fn close_panel() { @is_threading = false }

// Hangs a person's own cords. The panel stays open if they keep the old hanging instead.
pub action hang(palette: PaletteNumber, threading: Threading) {
  skip if running

  origin = Origin { seed: @world.origin.seed, palette, cords: :threaded(threading) }
  if not await offer(World.at(origin, @world.hand)) { return }
  close_panel()
  rewrite_address()
}

pub fn go_back() { @world.camera.go_back() }

pub fn choose(tool: Tool) { @world.hand.tool = tool }

pub fn toggle(pace: Pace) {
  @world.toggle(pace)
  if @world.pace == :paused { rewrite_address() }
}
