// Where a color could be brought. It's a guide for the eye, and takes the plan as it stands, so it
// leaves out the bending of bands.
import ./cord { Dye }
import ./hanging { Hanging }
import ./maze { Maze }

// For each of the next `count` planned rows, whether a cord of this dye could be at each position,
// if it had no promise to keep. The cords with the ids in `left_out` don't count.
pub fn of(hanging: Hanging, dye: Dye, count: Size, left_out: [Size] = []) -> List<List<Bool>> {
  first = hanging.front_row() + 1

  // The length of the longest such cord that could be there.
  var longest: List<Int> = hanging.cloth.rows[first].cords.map(
    cord => if cord.dye == dye and not left_out.has(cord.id) { cord.length } else { 0 }
  )
  var reach = List<List<Bool>>()
  for number in first..first + count {
    reach.push(longest.map(length => length > number))
    step = hanging.step(number - hanging.front_row())
    course = step.course.value
    for k in 0..longest.size {
      if not course.meets(k) { continue }
      longer = max(longest[k], longest[k + 1])
      (longest[k], longest[k + 1]) = (longer, longer)
    }

    longest = step.carry_down(longest)
  }

  reach
}

// The same, for cords that still keep their promises, unless an idle one could take those over.
pub fn keeping_promises(hanging: Hanging, dye: Dye, count: Size) -> List<List<Bool>> {
  first = hanging.front_row() + 1
  steps = hanging.steps_ahead()
  ahead = Maze(steps)
  rounds = hanging.draft.rounds().filter(round => round.last().dye == dye)
  couriers = rounds.map(round => round.courier)
  bound = rounds.filter(round => ahead.cords_for(round.requests).all(cord => couriers.has(cord.id)))
  var reach = of(hanging, dye, count, left_out: bound.map(round => round.courier))
  for round in bound {
    courier = ahead.cords()[ahead.position_of(round.courier)]
    for r, span in ahead.ways_of(courier.id, round.requests, min(count, courier.length - first)) {
      for k in span.from..span.to { reach[r][k] = true }
    }
  }

  reach
}
