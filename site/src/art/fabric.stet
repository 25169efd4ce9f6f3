// The plaited rows as pieces of yarn. A row never changes once it's plaited, so they're sent to the
// GPU in strips, and only the newest strip is ever sent again.
import gpu
import shading { Vec2, vec2, vec3, vec4 }
import ../cloth { Cloth }
import ../palette { Palette }
import ../wall
import ./light { Scene }
import ./yarn { Piece }

const strip_rows = 16

// `newest` has the pieces of the last strip, and `rows` counts the rows in all of them.
// `tips` has the ends of the cords that have run out.
pub type Fabric {
  strips: List<gpu.Buffer<Piece>> = [],
  newest: List<Piece> = [],
  pub readonly rows: Size = 0,
  pub readonly tips: List<Vec2> = [],
}

pub fn Fabric.new() -> Fabric { Fabric {} }

// A row's curve depends on the two rows after it, so the fabric stays that far behind the plaiting.
pub fn Fabric.catch_up(edit self, cloth: Cloth, palette: Palette) {
  while @rows + 2 < cloth.plaited {
    @newest.append(pieces_of(cloth, @rows, palette))
    @tips.append(tips_of(cloth, @rows))
    @rows += 1
    is_full = @rows % strip_rows == 0
    if is_full or @rows + 2 == cloth.plaited {
      @strips.truncate((@rows - 1) / strip_rows)
      if not @newest.is_empty() { @strips.push(gpu.Buffer.of(@newest)) }
    }

    if is_full { @newest.clear() }
  }
}

pub fn Fabric.each_shown(self, scene: Scene, draw: fn(gpu.Buffer<Piece>)) {
  for k, strip in @strips {
    if scene.shows(wall.y_of(k * strip_rows - 4), wall.y_of((k + 1) * strip_rows + 4)) {
      draw(strip)
    }
  }
}

fn tips_of(cloth: Cloth, number: Int) -> List<Vec2> {
  row = cloth.rows[number]
  var tips = List<Vec2>()
  for k, cord in row.cords {
    if not cord.reaches(number + 1) {
      tips.push(vec2(F32(row.places[k].x), F32(wall.y_of(number + 1))))
    }
  }

  tips
}

// Where a cord enters a row, and how high it lies there.
pub data Knot { x: F32, height: F32 }

// A raised cord is drawn thicker, so that it can be followed by eye.
pub fn Knot.radius(self) -> F32 { yarn.radius * (1.0 + max(@height - 1.0, 0.0) * 0.45) }

// The knots of a row, by each cord's id.
pub fn knots(cloth: Cloth, number: Int) -> List<Knot?> {
  var found: List<Knot?> = List.filled(cloth.hung.size, none)
  row = cloth.rows[max(number, 0)]
  for k, cord in row.cords {
    place = row.places[k]
    found[cord.id] = Knot { x: F32(place.x), height: F32(Int(place.layer) - 1) }
  }

  found
}

fn pieces_of(cloth: Cloth, number: Int, palette: Palette) -> List<Piece> {
  colors = palette.rgbs()
  [above, here, below, beyond] = [-1, 0, 1, 2].map(offset => knots(cloth, number + offset))
    else panic("four offsets make four lists")
  cloth.rows[number].cords.filter_map(cord => {
    (first, second) = (try above[cord.id], try here[cord.id])
    third = below[cord.id] else second
    fourth = beyond[cord.id] else third
    Piece {
      xs: vec4(first.x, second.x, third.x, fourth.x),
      heights: vec3(first.height, second.height, third.height),
      top: F32(wall.y_of(number)),
      span: F32(wall.row_height),
      radii: vec2(second.radius(), third.radius()),
      color: yarn.color_of(cord, colors),
    }
  })
}
