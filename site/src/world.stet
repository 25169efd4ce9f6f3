// The hanging as it's watched: how far the plaiting has got, and where the camera is.
import ./camera { Camera }
import ./hand { Deed, Hand }
import ./hanging { Hanging }
import ./palette { Palette }
import ./wall

const rows_a_second = 5.0

// The page opens on a hanging that's already this many rows long.
const head_start = 70

pub const ripple_seconds = 0.8

// A ring that answers a tap. It spreads out from `radius`, or shrinks to it if the tap was refused.
pub data Ripple { x: F64, y: F64, radius: F64, is_refusal: Bool = false, age: F64 = 0.0 }

// `progress` is the part of the next row that has been plaited, from 0.0 to 1.0. `replans` counts
// the changes to the plan.
pub type World {
  pub readonly hanging: Hanging,
  pub camera: Camera = Camera(),
  pub readonly progress: F64 = 0.0,
  pub readonly time: F64 = 0.0,
  pub readonly replans: Int = 0,
  pub hand: Hand = Hand(),
  pub readonly ripples: List<Ripple> = [],
}

pub fn World.new(seed: u16) -> World {
  var hanging = Hanging(seed)
  for _ in 0..head_start { hanging.plait() }
  World { hanging }
}

pub fn World.palette(self) -> read Palette { palette.all[0] }

// The height that the plaiting has reached.
pub fn World.front(self) -> F64 {
  wall.y_of(@hanging.front_row()) + @progress * wall.row_height
}

pub fn World.step(edit self, seconds: F64) {
  @time += seconds
  if not @hanging.is_finished() { @progress += seconds * rows_a_second }
  while @progress >= 1.0 {
    @hanging.plait()
    @progress -= 1.0
  }

  for edit ripple in @ripples { ripple.age += seconds }
  @ripples.retain(ripple => ripple.age < ripple_seconds)
  @camera.follow(@front(), seconds)
}

// Uses what's in the hand at a spot on the wall, or fails with a Refusal.
pub fn World.tap(edit self, x: F64, y: F64) {
  deed = @hand.deed_at(x, y, @hanging)
  @hand.perform(deed, edit @hanging) catch refusal {
    @ripples.push(Ripple { x, y, radius: 0.5, is_refusal: true })
    fail refusal
  }

  @replans += 1
  (middle_x, middle_y, radius) = deed.circle()
  @ripples.push(Ripple { x: middle_x, y: middle_y, radius })
}

// What a click would try to do, if a mouse is over the part of the wall that isn't plaited.
pub fn World.preview(self) -> Deed? {
  (x, y) = try @hand.hover
  if y < @front() { return none }
  @hand.deed_at(x, y, @hanging)
}
