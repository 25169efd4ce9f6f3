// The dots that fill the bands ahead. Those that are lit invite a tap with the chosen color.
import ./cord { Dye }
import ./hanging { Hanging }
import ./reach

// There are dots in every third row, for this many rows past the plaiting.
pub const rows_shown = 120

pub data Dot { row: Size, x: F64, is_lit: Bool }

// None is lit unless a dye is chosen.
pub fn of(hanging: Hanging, dye: Dye?) -> List<Dot> {
  claim every dot in result {
    if dot.is_lit { not hanging.is_occupied(dot.x, dot.row) }
  }

  can_come = dye.map(chosen => reach.keeping_promises(hanging, chosen, rows_shown))
  first = hanging.front_row() + 1
  var dots = List<Dot>()
  for number in first.ceil_div(3) * 3..first + rows_shown by 3 {
    crowd = hanging.crowd_at(number)
    for k, place in hanging.cloth.rows[number].places {
      if not place.heads_right { continue }
      is_lit = can_come is some(rows) and rows[number - first][k] and not crowd.occupies(place.x)
      dots.push(Dot { row: number, x: place.x, is_lit })
    }
  }

  dots
}
