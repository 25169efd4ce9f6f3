// Tells the rest of a double click or tap from a press of its own. A button that goes when it's
// pressed uncovers the wall or the panel's cords. Stet guards any button that's uncovered, but
// those two follow the pointer themselves.

// A double press's halves begin within this many milliseconds of each other, as on most desktops,
// with some to spare. A finger lands less exactly than a mouse, which is measured in pixels.
const longest_gap = 600.0
const mouse_slip = 10.0
const finger_slip = 40.0

data Press { x: F64, y: F64, time: F64 }

// The latest press, unless that one was taken by the wall or the cords.
var on_button: Press? = none
var is_taken = false

// The wall and the cords call this as a pointer goes down. It's false if they should ignore it.
pub fn accept(event: PointerEvent) -> Bool {
  slip = if event.touch or event.pen { finger_slip } else { mouse_slip }
  @is_taken = @on_button is not some(first)
    or event.time_stamp - first.time > longest_gap
    or (event.client_x - first.x).hypot(event.client_y - first.y) > slip
  @is_taken
}

// The page calls this for every pointer that goes down, after whatever it went down on.
pub fn note(event: PointerEvent) {
  press = Press { x: event.client_x, y: event.client_y, time: event.time_stamp }
  @on_button = if @is_taken { none } else { press }
  @is_taken = false
}

// A held Escape would close one thing after another, so only its first stroke counts.
pub fn ignore_held_escape(event: KeyEvent) {
  if event.key == "Escape" and event.repeat { event.prevent_default() }
}
