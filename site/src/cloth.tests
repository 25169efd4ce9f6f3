// One band with a cord at each whole x. An "x" asks for a crossing.
fn design(wanted: Str) -> Design {
  Design {
    places: List.filled_by(wanted.size, k => Place { x: F64(k) }),
    crosses: List.filled_by(wanted.size, k => wanted[k] == 'x'),
  }
}

// Five cords, each of its own color.
fn five_cords(first_length: Size = 9) -> Cloth {
  cords =
    List.filled_by(5, k => Cord { id: k, dye: k, length: if k == 0 { first_length } else { 9 } })
  Cloth.new(cords, design("....."))
}

// It takes the first cord to x = 3 as it enters row 4.
fn carry_right() -> List<Design> {
  [design("x...."), design(".x..."), design("..x.."), design(".....")]
}

const far_right = Request { dye: 0, row: 4, x: 4.0 }

test "a request is promised if the plan brings its color near enough" {
  var cloth = five_cords()
  expect cloth.replan(carry_right(), far_right)
  expect cloth.promises == [far_right]
  expect cloth.rows[4].cords.map(cord => cord.id) == [1, 2, 3, 0, 4]
}

test "a request is refused if its color is late, too far off or beyond the plan" {
  var cloth = five_cords()
  expect not cloth.replan(carry_right(), Request { ..far_right, row: 3 })
  expect not cloth.replan(carry_right(), Request { ..far_right, x: 4.1 })
  expect not cloth.replan(carry_right(), Request { ..far_right, row: 5 })
  expect cloth.promises.is_empty() and cloth.rows.size == 1
}

test "a request for a row that's plaited is refused, even if its color is there" {
  var cloth = five_cords()
  expect not cloth.replan([], Request { dye: 0, row: 0, x: 0.0 })
}

test "a plan that would break a promise is refused" {
  var cloth = five_cords()
  expect cloth.replan(carry_right(), far_right)
  expect not cloth.replan(List.filled(4, design(".....")), none)
  expect cloth.replan(carry_right() + [design("x....")], none)
}

test "a cord ends when its length is used up" {
  var cloth = five_cords(first_length: 2)
  cloth.extend(design("x...."))
  cloth.extend(design("...."))
  expect cloth.rows.map(row => row.cords.map(cord => cord.id))
    == [[0, 1, 2, 3, 4], [0, 1, 2, 3, 4], [1, 2, 3, 4]]
}
