import ./playing { plaited }

fn counts_at(hanging: Hanging, x: F64, y: F64) -> List<(Side, Size)> {
  of(hanging, 120)
    .filter(figure => figure.stone.distance_to(x, y) < 0.0)
    .map(figure => (figure.side, figure.count))
}

test "a branch that has merged on its way to a stone is counted with the band that it joined" {
  hanging = plaited(Hanging(1), to: 70)

  // The band above this bead divides into 22 and 8.
  expect counts_at(hanging, 228.0, 125.0) == [(:left, 22), (:right, 32)]
}

// Counts outward from the stone, in the row that was plaited, as far as the first gap.
fn cords_passing(hanging: Hanging, stone: Stone, side: Side) -> Int {
  places = hanging.cloth.rows[wall.row_at(stone.y)].places
  outward = match side {
    :left => places.filter(place => place.x < stone.x).reversed()[1..].list()
    :right => places.filter(place => place.x > stone.x)
  }

  1 + (outward.find_where(place => place.ends_band) else outward.size)
}

test "each figure is the number of cords that are then plaited past that side of its stone" {
  set_time_limit(120s)
  var hanging = Hanging(u16(each(1, 46, 70))), chalked = List<Figure>()
  while not hanging.is_finished() {
    if hanging.front_row() % 120 == 0 { chalked.append(of(hanging, 120)) }
    hanging.plait()
  }

  expect chalked.size >= 50 and chalked.any(figure => figure.row > 600)
  expect chalked.count(figure => figure.side == :left) * 2 == chalked.size
  for figure in chalked {
    expect figure.count == cords_passing(hanging, figure.stone, figure.side)
  }
}
