// Where a color could be brought. It's a guide for the eye, and takes the plan as it stands, so it
// leaves out the bending of bands and the cords that are already promised.
import ./cord { Dye }
import ./hanging { Hanging }

// For each of the next `count` planned rows, whether a cord of this dye could be at each position.
pub fn of(hanging: Hanging, dye: Dye, count: Size) -> List<List<Bool>> {
  first = hanging.front_row() + 1

  // The length of the longest such cord that could be there.
  var longest: List<Int> =
    hanging.cloth.rows[first].cords.map(cord => if cord.dye == dye { cord.length } else { 0 })
  var reach = List<List<Bool>>()
  for number in first..first + count {
    reach.push(longest.map(length => length > number))
    (course, row) = (hanging.courses[number - first + 1], hanging.cloth.rows[number])
    var next = List<Int>()
    for k in 0..longest.size {
      if row.cords[row.exit(k)].reaches(number + 1) {
        next.push(max(longest[k], longest[course.partner(k)]))
      }
    }

    longest = next
  }

  reach
}
