// The numbers that are chalked beside a stone that divides a band. They're counted in the row
// that's level with the stone, since a branch may have merged or lost cords on its way there.
import ./hanging { Hanging }
import ./row { Band, Place, is_band }
import ./stones { Stone }
import ./wall

pub type Side = left | right

// It says that `count` cords pass on one side of the stone. The nearest is at `position` in `row`.
pub data Figure { stone: Stone, side: Side, count: Size, row: Size, position: Size }

// The figures for this many rows, from the front on.
pub fn of(hanging: Hanging, rows: Size) -> List<Figure> {
  claim every figure in result {
    figure.row == wall.row_at(figure.stone.y)
      and figure.row < hanging.cloth.rows.size
      and figure.is_true_of(hanging.cloth.rows[figure.row].places)
  }

  var figures = List<Figure>()
  for ahead, course in hanging.courses[..rows] {
    number = hanging.front_row() + ahead
    for parting in course.partings {
      if parting.shares is none or wall.row_at(parting.stone.y) != number { continue }
      figures.append(beside(parting.stone, number, hanging.cloth.rows[number].places))
    }
  }

  figures
}

// The figure counts one whole band, and no other cord comes between that and the stone.
spec fn Figure.is_true_of(self, places: [Place]) -> Bool {
  match @side {
    :left => is_band(@position + 1 - @count, @position + 1, places)
      and @position + 1 < places.size
      and places[@position].x < @stone.x < places[@position + 1].x
    :right => is_band(@position, @position + @count, places)
      and @position > 0
      and places[@position - 1].x < @stone.x < places[@position].x
  }
}

// There are none if every cord on one side has ended.
fn beside(stone: Stone, number: Size, places: [Place]) -> List<Figure> {
  claim every figure in result {
    identical(figure.stone, stone) and figure.row == number and figure.is_true_of(places)
  }

  bands = row.bands(places)
  for b in 1..bands.size {
    (left, right) = (bands[b - 1], bands[b])
    if places[left.to - 1].x < stone.x < places[right.from].x {
      return [
        Figure { stone, side: :left, count: left.size(), row: number, position: left.to - 1 },
        Figure { stone, side: :right, count: right.size(), row: number, position: right.from },
      ]
    }
  }

  []
}
