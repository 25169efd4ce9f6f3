// What two cords do when they meet: whether they cross, and which of them lies on top.
import ./cloth { Design }
import ./cord { Cord, Dye }
import ./course { Course }
import ./row { Band, Layer, Place }

// The row that the plaiter makes when nobody has asked for anything.
pub fn design(course: Course, cords: [Cord]) -> Design {
  require cords.size == course.places.size
  claim course.is_followed_by(result.places)

  var crosses = List.filled(cords.size, false), layers = List.filled(cords.size, Layer.level)
  for band in row.bands(course.places) {
    var last_turn = -9
    for k in band.from..band.to {
      if not course.meets(k) { continue }

      // If two meetings side by side both turned back, each would undo the other's reason.
      if k > last_turn + 2 and is_better_turned_back(cords, band, k) { last_turn = k }
      crosses[k] = last_turn != k
      is_over = goes_over(cords[k].dye, cords[k + 1].dye, course.row)
      layers[k] = if is_over { :over } else { :under }
      layers[k + 1] = if is_over { :under } else { :over }
    }
  }

  places = List.filled_by(cords.size, k => Place { ..course.places[k], layer: layers[k] })
  Design { places, crosses }
}

// Each color goes over some colors and under the others, as in rock, paper, scissors. So stripes
// weave through each other like ribbons. Cords of one color take turns, in a herringbone.
fn goes_over(left: Dye, right: Dye, row_number: Int) -> Bool {
  match (right - left).floor_mod(cord.dye_count) {
    0 => row_number % 4 < 2
    1 | 4 => true
    3 => left < right
    else => false
  }
}

// Every other cord of a band heads the same way, and those of one color that run side by side make
// a stripe. Each split cuts stripes, and in time they'd all blur to mud. So two cords hook around
// each other and turn back, if that leaves more of their color beside them.
fn is_better_turned_back(cords: [Cord], band: Band, k: Int) -> Bool {
  if k - 2 < band.from or k + 3 >= band.to { return false }
  (left, right) = (cords[k], cords[k + 1])
  company(cords, k + 1, left) + company(cords, k, right)
    > company(cords, k, left) + company(cords, k + 1, right)
}

// How many of the two cords that run beside position k would match this one.
fn company(cords: [Cord], k: Int, cord: Cord) -> Int {
  [k - 2, k + 2].count(beside => cords[beside].dye == cord.dye)
}
