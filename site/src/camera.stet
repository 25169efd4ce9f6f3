// The part of the wall that the window shows.
import shading { Camera2d, vec2 }
import ./wall

// The whole width of the wall is shown, with this much to spare, unless the cords would be too thin
// to see.
const margin = 14.0
const fewest_pixels = 2.4

// How much of the wall shows above the bar.
const headroom = 26.0

// (x, y) is the spot in the middle of the window, whose `width` and `height` are in CSS pixels.
pub type Camera {
  x: F64 = wall.width / 2.0,
  y: F64 = 0.0,
  width: F64 = 1000.0,
  height: F64 = 600.0,
}

pub fn Camera.new() -> Camera { Camera {} }

pub fn Camera.resize(edit self, width: F64, height: F64) {
  (@width, @height) = (max(width, 1.0), max(height, 1.0))
  @keep_in_bounds()
}

// Pixels for each cord spacing.
pub fn Camera.scale(self) -> F64 { max(@width / (wall.width + margin), fewest_pixels) }

// Glides so that the plaiting stays a little above the middle, with room to play below it.
pub fn Camera.follow(edit self, front: F64, seconds: F64) {
  @y += (front + 0.06 * @height / @scale() - @y) * min(seconds * 2.0, 1.0)
  @keep_in_bounds()
}

fn Camera.keep_in_bounds(edit self) { @y = max(@y, @height / @scale() / 2.0 - headroom) }

pub fn Camera.shown(self) -> Camera2d {
  size = vec2(F32(@width / @scale()), F32(@height / @scale()))
  Camera2d { top_left: vec2(F32(@x), F32(@y)) - size / 2.0, size }
}
