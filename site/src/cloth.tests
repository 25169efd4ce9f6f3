// One band with a cord at each whole x. An "x" asks for a crossing.
fn design(wanted: Str) -> Design {
  Design {
    places: List.filled_by(wanted.size, k => Place { x: F64(k) }),
    crosses: List.filled_by(wanted.size, k => wanted[k] == 'x'),
  }
}

// Five cords, each of its own color.
fn five_cords(first_length: Size = 9) -> Cloth {
  cords =
    List.filled_by(5, k => Cord { id: k, dye: k, length: if k == 0 { first_length } else { 9 } })
  Cloth.new(cords, design("....."))
}

// It takes the first cord to x = 3 as it enters row 4.
fn carry_right() -> List<Design> {
  [design("x...."), design(".x..."), design("..x.."), design(".....")]
}

const far_right = Request { dye: 0, row: 4, x: 4.0 }

test "a request is promised if the plan brings its color near enough" {
  var cloth = five_cords()
  expect cloth.replan(carry_right(), far_right)
  expect cloth.promises == [far_right]
  expect cloth.rows[4].cords.map(cord => cord.id) == [1, 2, 3, 0, 4]
}

test "a request is refused if its color is late, too far off or beyond the plan" {
  var cloth = five_cords()
  expect not cloth.replan(carry_right(), Request { ..far_right, row: 3 })
  expect not cloth.replan(carry_right(), Request { ..far_right, x: 4.1 })
  expect not cloth.replan(carry_right(), Request { ..far_right, row: 5 })
  expect cloth.promises.is_empty() and cloth.rows.size == 1
}

test "a request for a row that's plaited is refused, even if its color is there" {
  var cloth = five_cords()
  expect not cloth.replan([], Request { dye: 0, row: 0, x: 0.0 })
}

test "a plan that would break a promise is refused" {
  var cloth = five_cords()
  expect cloth.replan(carry_right(), far_right)
  expect not cloth.replan(List.filled(4, design(".....")), none)
  expect cloth.replan(carry_right() + [design("x....")], none)
}

test "a cord ends when its length is used up" {
  var cloth = five_cords(first_length: 2)
  expect cloth.extend(design("x...."))
  expect cloth.extend(design("...."))
  expect cloth.rows.map(row => row.cords.map(cord => cord.id))
    == [[0, 1, 2, 3, 4], [0, 1, 2, 3, 4], [1, 2, 3, 4]]
}

// A row with no crossings, whose cords are at these places.
fn laid_at(xs: [F64]) -> Design {
  Design { places: xs.map(x => Place { x }), crosses: List.filled(xs.size, false) }
}

test "a row is refused if a cord is out of order, crushed, kinked, off the wall or has no place" {
  var cloth = five_cords()
  before = cloth
  bad = laid_at(
    each(
      [0.0, 2.0, 1.0, 3.0, 4.0],
      [0.0, 1.0, 1.59, 3.0, 4.0],
      [0.0, 1.0, 2.0, 3.0, 6.01],
      [-0.01, 1.0, 2.0, 3.0, 4.0],
      [0.0, 1.0, 2.0, 3.0, F64.nan()],
    )
  )
  expect not cloth.extend(bad) and not cloth.replan([design("....."), bad], none)
  expect not cloth.extend(design("....")) and not cloth.extend(design("......"))
  expect cloth == before
  expect cloth.extend(laid_at([0.0, 1.0, 1.61, 3.0, 6.0]))
}

test "cords can't cross from far apart" {
  var cloth = five_cords()
  expect cloth.extend(laid_at([0.0, 1.0, 2.0, 3.0, 6.0]))
  crosses = design("...x.").crosses
  expect not cloth.extend(Design { ..laid_at([0.0, 1.0, 2.0, 3.0, 6.1]), crosses })
  expect cloth.extend(Design { ..laid_at([0.0, 1.0, 2.0, 3.0, 6.0]), crosses })
}

test "where a cord has ended, each of the others is held to its own place" {
  var cloth = five_cords(first_length: 1)
  expect not cloth.extend(laid_at([0.0, 0.7, 1.3, 1.95]))
  expect cloth.extend(laid_at([3.0, 4.0, 5.0, 6.0]))
}

// A row with no crossings, in which a "|" is a cord that ends a band.
fn divided(ends: Str) -> Design {
  Design {
    places: List.filled_by(ends.size, k => Place { x: F64(k), ends_band: ends[k] == '|' }),
    crosses: List.filled(ends.size, false),
  }
}

test "a branch of under four cords is refused, but a band may dwindle as its cords end" {
  cords = List.filled_by(9, k => Cord { id: k, dye: 0, length: if k == 3 { 2 } else { 9 } })
  var cloth = Cloth.new(cords, divided("........|"))
  for ends in ["..|.....|", ".....|..|", "|.......|", "...||...|"] {
    expect not cloth.extend(divided(ends))
  }

  expect cloth.extend(divided("...|....|"))
  expect not cloth.extend(divided(".|.....|"))
  expect cloth.extend(divided("..|....|"))
}
