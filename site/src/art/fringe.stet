// The loose ends of the cords, which hang below the plaiting. Near the top they already lie as the
// plan says, and lower down they trail behind, so each row seems to be drawn tight as it's made.
import shading { Rgb, Vec2, exp, mix, sin, smoothstep, vec2, vec3, vec4 }
import ../cord { Cord }
import ../wall
import ../world { World }
import ./fabric { Knot }
import ./yarn { Piece }

// A loose end is this many rows long, unless the cord has less than that left.
const shortest = 12.0
const longest = 20

// No loose end hangs farther below the plaiting than this, even with its tip.
pub const depth = wall.y_of(longest)

// How many rows of the plan a loose end can follow, counting the one above its top.
const track_rows = 8

pub data Fringe { pieces: List<Piece> = [], tips: List<Vec2> = [] }

// The fabric has the rows before `first`, and the fringe goes on from there.
pub fn Fringe.new(world: World, first: Size) -> Fringe {
  cloth = world.hanging.cloth
  rows = List.filled_by(track_rows, k => fabric.knots(cloth, first + k - 1))
  colors = world.palette().rgbs()
  var fringe = Fringe {}
  for cord in cloth.rows[first].cords {
    tail = Tail {
      track: track_of(cord, rows),
      top: F32(wall.y_of(first)),
      progress: F32(world.progress),
      chance: shading.random(cord.id + 1000),
      time: F32(world.time % 3600.0),
      pointer: world.hand.hover.map(((x, y)) => vec2(F32(x), F32(y))),
    }

    fringe.add(tail, F32(cord.length - first), yarn.color_of(cord, colors))
  }

  fringe
}

// A cord's knots, row by row. After the cord has ended, its last knot is repeated.
fn track_of(cord: Cord, rows: [List<Knot?>]) -> List<Knot> {
  var track = List<Knot>()
  for knots in rows { track.push(knots[cord.id] else track[track.size - 1]) }
  track
}

// One loose end. `chance` is from 0.0 to 1.0, and makes it differ from its neighbors.
data Tail { track: List<Knot>, top: F32, progress: F32, chance: F32, time: F32, pointer: Vec2? }

fn Fringe.add(edit self, tail: Tail, rows_left: F32, color: Rgb) {
  rows = min(rows_left, tail.progress + mix(shortest, F32(longest), tail.chance))
  count = rows.ceil().to_int_clamped(1, longest + 1)

  // The last joint is at the tip, which may be part of the way through a row.
  joints = List.filled_by(count + 3, k => tail.joint(min(F32(k - 1), rows)))
  for k in 0..count {
    (before, start, end, after) = (joints[k], joints[k + 1], joints[k + 2], joints[k + 3])
    @pieces.push(Piece {
      xs: vec4(before.at.x, start.at.x, end.at.x, after.at.x),
      heights: vec3(before.height, start.height, end.height),
      top: start.at.y,
      span: end.at.y - start.at.y,
      radii: vec2(start.radius, end.radius),
      color,
    })
  }

  @tips.push(joints[count + 1].at)
}

data Joint { at: Vec2, height: F32, radius: F32 }

// The point that's this many rows below the tail's top.
fn Tail.joint(self, rows: F32) -> Joint {
  slack = max(rows - @progress - 2.0, 0.0)
  looseness = smoothstep(0.0, 6.0, slack)

  // A slack cord follows the plan for a little way, and then lags behind it.
  knot = @knot_at(rows - slack * 1.16 + 2.5 * (1.0 - exp(slack / -2.5)))
  sway = sin(@time * 1.3 + knot.x * 0.05 - slack * 0.14 + @chance * 1.4) * slack * 0.09

  // Each tail soon settles at a height of its own, except that a raised cord stays on top.
  settled = smoothstep(0.0, 2.0, slack) * min(2.0 - knot.height, 1.0)
  Joint {
    at: vec2(knot.x + sway + @brushed(knot.x) * slack, @top + rows * F32(wall.row_height)),
    height: mix(knot.height, @chance * 1.3 - 0.3, settled),
    radius: knot.radius() * (1.0 - looseness * 0.34),
  }
}

// How far a tail that hangs at x leans away from the pointer, for each slack row.
fn Tail.brushed(self, x: F32) -> F32 {
  pointer = @pointer else return 0.0
  nearness = smoothstep(18.0, 6.0, (pointer.y - @top - 17.0).abs())
  if nearness == 0.0 { return 0.0 }
  aside = x - pointer.x
  aside / (aside.abs() + 1.0) * smoothstep(20.0, 0.0, aside.abs()) * nearness * 0.6
}

fn Tail.knot_at(self, rows: F32) -> Knot {
  k = (rows + 1.0).to_int_clamped(0, track_rows - 2)
  (above, below, t) = (@track[k], @track[k + 1], rows + 1.0 - F32(k))
  Knot { x: mix(above.x, below.x, t), height: mix(above.height, below.height, t) }
}
