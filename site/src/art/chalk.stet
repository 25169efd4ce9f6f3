// The plan, in tailor's chalk: the edges of the bands to come, the cords beside each stone, dots
// wherever the chosen color could be brought, and the route of each cord that's been sent for.
import gpu
import graphics as g
import shading { Quad, Rgb, Vec2, clamp, fract, gray, mix, saturate, smoothstep, vec2 }
import ../dots
import ../figures { Figure }
import ../hand { Tool }
import ../hanging { Hanging }
import ../rota { Round }
import ../row { Place }
import ../wall
import ../world { World }
import ./fringe
import ./light { Scene }
import ./numerals

// The chalk fades out over the last of this many rows.
const rows_shown = dots.rows_shown

const figure_height: F32 = 3.8
const smudge_radius: F32 = 0.9

// A figure fades as a whole while the loose ends come this much nearer, and is gone before they
// touch it.
const figure_fade: F32 = 7.0

// A route doesn't fade with distance, and has pulses that run along it. `figure_top` is the height
// of the top of the figure that the stroke is part of.
data Stroke {
  from: Vec2,
  to: Vec2,
  radius: F32,
  color: Rgb,
  opacity: F32,
  is_route: Bool = false,
  figure_top: F32? = none,
}

// The strokes only change with the front row, the plan or the tool, so they're kept until then.
pub type Chalk { strokes: gpu.Buffer<Stroke>, drawn_for: (Size, Int, Tool) }

pub fn Chalk.new(world: World) -> Chalk {
  var strokes = edges(world.hanging)
  strokes.append(dotted(world))
  for figure in figures.of(world.hanging, rows_shown) {
    strokes.append(written(figure, world.hanging))
  }

  for line in trails(world) { strokes.extend(line) }
  Chalk { strokes: gpu.Buffer.of(strokes), drawn_for: state_of(world) }
}

pub fn Chalk.catch_up(edit self, world: World) {
  if @drawn_for != state_of(world) { self = Chalk(world) }
}

fn state_of(world: World) -> (Size, Int, Tool) {
  (world.hanging.front_row(), world.replans, world.hand.tool)
}

fn spot(place: Place, number: Int) -> Vec2 { vec2(F32(place.x), F32(wall.y_of(number))) }

fn edges(hanging: Hanging) -> List<Stroke> {
  var strokes = List<Stroke>()
  for number in hanging.front_row().ceil_div(3) * 3..hanging.front_row() + rows_shown by 3 {
    places = hanging.cloth.rows[number].places
    for band in row.bands(places) {
      for (k, outward) in [(band.from, F32(-0.9)), (band.to - 1, F32(0.9))] {
        middle = spot(places[k], number) + vec2(outward, 0.0)
        half = vec2(F32(places[k].drift), F32(wall.row_height)) * 0.8
        strokes.push(Stroke {
          from: middle - half,
          to: middle + half,
          radius: 0.16,
          color: gray(0.8),
          opacity: 0.2,
        })
      }
    }
  }

  strokes
}

// Each band is filled with dots, which are gray unless they're lit.
fn dotted(world: World) -> List<Stroke> {
  dye = if world.hand.tool is :color(chosen) { some(chosen) } else { none }
  lit = dye.map(chosen => world.palette().rgb(chosen)) else gray(0.8)
  dots.of(world.hanging, dye).map(dot => {
    at = vec2(F32(dot.x), F32(wall.y_of(dot.row)))
    Stroke {
      from: at,
      to: at + vec2(0.0, 0.3),
      radius: if dot.is_lit { 0.34 } else { 0.24 },
      color: if dot.is_lit { lit } else { gray(0.8) },
      opacity: if dot.is_lit { 0.42 } else { 0.07 },
    }
  })
}

// A figure is set in from its band's edge, on a dark smudge that hides the dots behind it.
fn written(figure: Figure, hanging: Hanging) -> List<Stroke> {
  edge = spot(hanging.cloth.rows[figure.row].places[figure.position], figure.row)
  inset = clamp(F32(figure.count) / 2.0, 2.0, 5.0)
  center = edge + vec2(if figure.side == :left { -inset } else { inset }, 0.0)
  lines = numerals.lines(figure.count, center, figure_height)
  figure_top = center.y - figure_height / 2.0 - smudge_radius
  lines.map(((from, to)) => Stroke {
    from,
    to,
    radius: smudge_radius,
    color: gray(0.012),
    opacity: 0.7,
    figure_top,
  })
    + lines.map(((from, to)) => Stroke {
      from,
      to,
      radius: 0.22,
      color: gray(0.85),
      opacity: 0.8,
      figure_top,
    })
}

// A cord that has several promises to keep has one trail, to the last of them.
fn trails(world: World) -> List<List<Stroke>> {
  world.hanging.draft.rounds()
    .map(round => trail(world.hanging, round, world.palette().rgb(round.last().dye)))
}

fn trail(hanging: Hanging, round: Round, color: Rgb) -> List<Stroke> {
  var spots = List<Vec2>()
  for number in hanging.front_row()..=round.last().row {
    row = hanging.cloth.rows[number]
    k = row.cords.find_where(cord => cord.id == round.courier) else break
    spots.push(spot(row.places[k], number))
  }

  List.filled_by(max(spots.size - 1, 0), k => Stroke {
    from: spots[k],
    to: spots[k + 1],
    radius: 0.42,
    color,
    opacity: 1.0,
    is_route: true,
  })
}

pub fn Chalk.draw(self, edit pass: g.RenderPass, front: F32, scene: Scene) {
  pass.draw_quads(
    @strokes,
    :alpha,
    stroke => Quad.stroke(stroke.from, stroke.to, stroke.radius + scene.pixel),
    (pixel, stroke) => {
      at = pixel.position_2d()
      along = stroke.to - stroke.from
      nearest =
        stroke.from + along * saturate((at - stroke.from).dot(along) / along.length_squared())
      coverage = scene.coverage((at - nearest).length() - stroke.radius)
      stroke.color.with_alpha(coverage * stroke.opacity * stroke.strength(at.y, front, scene.time))
    },
  )
}

fn Stroke.strength(self, y: F32, front: F32, time: F32) -> F32 {
  if @is_route { return mix(0.25, 1.0, fract(y / 16.0 - time * 0.9).powi(2)) }
  extent = F32(wall.y_of(rows_shown - 3))
  near = if @figure_top is some(top) {
    smoothstep(0.0, figure_fade, top - front - F32(fringe.depth))
  } else {
    smoothstep(0.0, 16.0, y - front)
  }

  near * smoothstep(extent, extent * 0.55, y - front)
}
