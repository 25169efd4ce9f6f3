// The first plaited row of one band, whose cords have these dyes.
fn first_design(dyes: [Dye]) -> Design {
  var course = Course([dyes.size], 1)
  while not course.meets(0) { course = course.next(List.filled(dyes.size, true), []) }
  design(course, List.filled_by(dyes.size, k => Cord { id: k, dye: dyes[k], length: 99 }))
}

test "cords that meet cross, with one over the other" {
  made = first_design([0, 1, 0, 1, 0, 1])
  expect made.crosses == [true, false, true, false, true, false]
  expect [0, 2, 4].all(
    k => Int(made.places[k].layer) + Int(made.places[k + 1].layer) == 2
      and made.places[k].layer != :level
  )
}

test "two cords that are in each other's stripes turn back" {
  expect first_design([0, 1, 1, 0, 0, 1]).crosses == [true, false, false, false, true, false]
}
