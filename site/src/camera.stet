// The part of the wall that the window shows. It follows the plaiting, unless a person has moved it
// to look at something else.
import shading { Camera2d, vec2 }
import extra/gestures { Motion }
import ./wall
import ./warp

// At first the whole width of the wall is shown, with this much to spare, unless a cord spacing
// would then be fewer pixels than `usual_scale`.
const margin = 14.0
const usual_scale = 2.4
const largest_scale = 16.0

// How far the camera can see above the bar, and below the cords' end.
const top = -26.0
const room_below = 190.0

// The plaiting is held this far down the window, which leaves room to play below it. It starts
// lower and creeps up, so that the bar stays in view for a while.
const usual_anchor = 0.42
const first_anchor = 0.56
const anchor_speed = 0.01

// (x, y) is the spot in the middle of the window, whose `width` and `height` are in CSS pixels.
// `anchor` is how far down the window the plaiting is held, or none if it isn't being followed. The
// longest cord may hang to `end`, and the camera can see `below` that far past it.
pub type Camera {
  end: F64,
  below: F64 = room_below,
  x: F64 = wall.width / 2.0,
  y: F64 = 0.0,
  zoom: F64 = 1.0,
  anchor: F64? = first_anchor,
  width: F64 = 1000.0,
  height: F64 = 600.0,
}

pub fn Camera.new(rows: Int = warp.longest) -> Camera { Camera { end: wall.y_of(rows) } }

fn Camera.bottom(self) -> F64 { @end + @below }

pub fn Camera.resize(edit self, width: F64, height: F64) {
  (@width, @height) = (max(width, 1.0), max(height, 1.0))
}

pub fn Camera.window(self) -> (F64, F64) { (@width, @height) }

// Pixels for each cord spacing.
fn Camera.scale(self) -> F64 { max(@width / (wall.width + margin), usual_scale) * @zoom }

// The width and the height of what's shown, in the wall's units.
fn Camera.size(self) -> (F64, F64) { (@width / @scale(), @height / @scale()) }

// The spot on the wall that's under a pixel of the window.
pub fn Camera.spot_under(self, x: F64, y: F64) -> (F64, F64) {
  (@x + (x - @width / 2.0) / @scale(), @y + (y - @height / 2.0) / @scale())
}

pub fn Camera.shown(self) -> Camera2d {
  size = vec2(F32(@size().0), F32(@size().1))
  Camera2d { top_left: vec2(F32(@x), F32(@y)) - size / 2.0, size }
}

pub fn Camera.is_following(self) -> Bool { @anchor is not none }

pub fn Camera.go_back(edit self) { @anchor = usual_anchor }

// Pans and zooms. If the plaiting is still in view, it's followed from where it now is.
pub fn Camera.move(edit self, motion: Motion, front: F64) {
  held = @spot_under(motion.x - motion.dx, motion.y - motion.dy)
  @zoom = (@zoom * motion.scale).clamp(@widest_zoom(), max(@zoom * largest_scale / @scale(), 1.0))
  now_under = @spot_under(motion.x, motion.y)
  (@x, @y) = (@x + held.0 - now_under.0, @y + held.1 - now_under.1)
  @keep_in_bounds()

  way_down = @way_down(front)
  @anchor = if 0.05 < way_down < 0.9 { way_down } else { none }
}

// Glides after the plaiting. A camera that was sent on ahead waits for it.
pub fn Camera.follow(edit self, front: F64, seconds: F64) {
  if @anchor is none and usual_anchor <= @way_down(front) < 0.9 { @go_back() }
  if @anchor is some(anchor) {
    eased = anchor + (usual_anchor - anchor).clamp(-anchor_speed * seconds, anchor_speed * seconds)
    @anchor = eased
    @y += (front + (0.5 - eased) * @size().1 - @y) * min(seconds * 2.0, 1.0)
  }

  @keep_in_bounds()
}

// Glides out until the whole hanging shows. A short one fills as much of the window as a long one.
pub fn Camera.stand_back(edit self, seconds: F64) {
  share = min(seconds * 0.7, 1.0)
  @below += (room_below * (@end - top) / (wall.y_of(warp.longest) - top) - @below) * share
  @zoom *= (@widest_zoom() / @zoom).pow(share)
  @keep_in_bounds()
}

// How far down the window a height is, from 0.0 at its top to 1.0 at its bottom.
fn Camera.way_down(self, y: F64) -> F64 { (y - @y) / @size().1 + 0.5 }

// The zoom at which the whole hanging just fits.
fn Camera.widest_zoom(self) -> F64 {
  fitting = min(@height / (@bottom() - top), @width / (wall.width + margin))
  min(fitting / @scale() * @zoom, 1.0)
}

fn Camera.keep_in_bounds(edit self) {
  (width, height) = @size()
  leeway = max((wall.width + margin - width) / 2.0, 0.0)
  @x = @x.clamp(wall.width / 2.0 - leeway, wall.width / 2.0 + leeway)
  @y = max(min(@y, @bottom() - height / 2.0), top + height / 2.0)
}
