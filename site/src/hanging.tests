import ./row

fn finished(seed: u16) -> Hanging {
  var hanging = Hanging(seed)
  while not hanging.is_finished() { hanging.plait() }
  hanging
}

test "hundreds of cords are hung, in every color, and each ends at its own length" {
  hanging = finished(each(1, 2))
  hung = hanging.cloth.hung
  expect hung.size == 216 and Set.of(hung.map(cord => cord.dye)).size == 6

  var rows_of = List.filled(hung.size, 0)
  for row in hanging.cloth.rows {
    for cord in row.cords { rows_of[cord.id] += 1 }
  }

  expect rows_of == hung.map(cord => Int(cord.length))
}

test "bands go on dividing and merging, and never settle into one sheet or into wisps" {
  hanging = finished(each(1, 2, 3))
  counts = hanging.cloth.rows[..warp.shortest].map(one => row.bands(one.places).size)
  changes = List.filled_by(counts.size - 1, r => counts[r + 1] - counts[r])
  expect changes.count(change => change > 0) >= 15 and changes.count(change => change < 0) >= 15
  expect counts.all(count => 2 <= count <= 18)
}
