// A row of cords that are numbered from the left. A "|" ends a band, and an "x" asks for a
// crossing.
fn row_of(ends: Str, wanted: Str) -> Row {
  Row.new(
    List.filled_by(ends.size, k => Cord { id: k, dye: 0, length: 1 + k }),
    List.filled_by(ends.size, k => Place { x: F64(k), ends_band: ends[k] == '|' }),
    List.filled_by(ends.size, k => wanted[k] == 'x'),
  )
}

fn ids(cords: [Cord]) -> List<Int> { cords.map(cord => cord.id) }

test "neighbors change places" {
  expect ids(row_of(".....", "x..x.").leaving()) == [1, 0, 2, 4, 3]
}

test "a cord can't cross twice in a row, or cross a gap or the edge" {
  expect ids(row_of("...", "xx.").leaving()) == [1, 0, 2]
  expect ids(row_of(".|..", ".x.x").leaving()) == [0, 1, 2, 3]
}

test "a cord that's used up doesn't go on" {
  expect ids(row_of("....", "x.x.").going_on(1)) == [1, 3, 2]
}

test "bands run from gap to gap" {
  expect bands(row_of(".||..", ".....").places)
    == [Band { from: 0, to: 2 }, Band { from: 2, to: 3 }, Band { from: 3, to: 5 }]
  expect bands([]).is_empty()
}
