// The hanging as it's watched: how far the plaiting has got, and where the camera is.
import ./camera { Camera }
import ./hanging { Hanging }
import ./palette { Palette }
import ./wall

const rows_a_second = 5.0

// The page opens on a hanging that's already this many rows long.
const head_start = 70

// `progress` is the part of the next row that has been plaited, from 0.0 to 1.0.
pub type World {
  pub readonly hanging: Hanging,
  pub camera: Camera = Camera(),
  pub readonly progress: F64 = 0.0,
  pub readonly time: F64 = 0.0,
}

pub fn World.new(seed: u16) -> World {
  var hanging = Hanging(seed)
  for _ in 0..head_start { hanging.plait() }
  World { hanging }
}

pub fn World.palette(self) -> read Palette { palette.all[0] }

// The height that the plaiting has reached.
pub fn World.front(self) -> F64 {
  wall.y_of(@hanging.front_row()) + @progress * wall.row_height
}

pub fn World.step(edit self, seconds: F64) {
  @time += seconds
  if not @hanging.is_finished() { @progress += seconds * rows_a_second }
  while @progress >= 1.0 {
    @hanging.plait()
    @progress -= 1.0
  }

  @camera.follow(@front(), seconds)
}
