import ./cloth { Request }

test "a color's reach holds every cord of that color, and widens by a place in each row at most" {
  var hanging = Hanging(1)
  for _ in 0..each(70, 560) { hanging.plait() }
  reach = of(hanging, 3, 100)
  first = hanging.front_row() + 1
  expect reach[0] == hanging.cloth.rows[first].cords.map(cord => cord.dye == 3)
  for r, can_be in reach {
    for k, cord in hanging.cloth.rows[first + r].cords { expect can_be[k] or cord.dye != 3 }
  }

  expect reach[1].count(can => can) <= 2 * reach[0].count(can => can)
}

test "a request is accepted where the guide says so, and refused far outside it" {
  var hanging = Hanging(1)
  for _ in 0..70 { hanging.plait() }
  (can_be, there) = (of(hanging, 3, 70)[69], hanging.cloth.rows[140])
  k = can_be.find(true) else panic("cream reaches nowhere")
  expect k > 40 and there.cords[k + 2].dye != 3
  expect hanging.ask(Request { dye: 3, row: 140, x: there.places[k - 30].x }) fails _
  expect hanging.ask(Request { dye: 3, row: 140, x: there.places[k + 2].x }) succeeds
}
