// What two cords do when they meet: whether they cross, and which of them lies on top.
import ./cloth { Design }
import ./cord { Cord }
import ./course { Course }
import ./row { Band }

// The row that the plaiter makes when nobody has asked for anything.
pub fn design(course: Course, cords: [Cord]) -> Design {
  var design = Design { places: course.places, crosses: List.filled(cords.size, false) }
  for band in row.bands(course.places) {
    for k in band.from..band.to {
      if not course.meets(k) { continue }
      design.crosses[k] = not is_better_turned_back(cords, band, k)
      left_is_over = course.row % 4 < 2
      design.places[k].is_over = left_is_over
      design.places[k + 1].is_over = not left_is_over
    }
  }

  design
}

// Every other cord of a band heads the same way, and those of one color that run side by side make
// a stripe. Each split cuts stripes, and in time they'd all blur to mud. So two cords hook around
// each other and turn back, if that leaves more of their color beside them.
fn is_better_turned_back(cords: [Cord], band: Band, k: Int) -> Bool {
  if k - 2 < band.from or k + 3 >= band.to { return false }
  (left, right) = (cords[k], cords[k + 1])
  company(cords, k + 1, left) + company(cords, k, right)
    > company(cords, k, left) + company(cords, k + 1, right)
}

// How many of the two cords that run beside position k would match this one.
fn company(cords: [Cord], k: Int, cord: Cord) -> Int {
  [k - 2, k + 2].count(beside => cords[beside].dye == cord.dye)
}
