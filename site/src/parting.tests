// A band of `size` cords, whose first is at `left`.
fn band_at(left: F64, size: Size) -> List<Place> {
  List.filled_by(size, k => Place { x: left + F64(k), ends_band: k == size - 1 })
}

fn pebble_at(x: F64, y: F64 = 50.0) -> Stone { Stone { kind: :pebble, x, y, radius: 9.1 } }

test "a stone under the middle of a band halves it" {
  parting = Parting(pebble_at(120.5), 0.0, band_at(10.0, 8) + band_at(100.0, 42), [])
  expect parting.cut == 29 and parting.shares == (21, 21)
}

test "a band passes a stone that's well to one side" {
  expect Parting(pebble_at(60.0), 0.0, band_at(100.0, 42), []).cut == 0
  expect Parting(pebble_at(200.0), 0.0, band_at(100.0, 42), []).cut == 42
  expect Parting(pebble_at(200.0), 0.0, band_at(100.0, 42), []).shares is none
}

// In each case there's room for about 13 cords on one side of the stone, and 26 on the other.
test "fewer cords go to the side that's hemmed in by the wall, a band or a stone" {
  expect Parting(pebble_at(23.0), 0.0, band_at(2.0, 43), []).cut == 14
  expect Parting(pebble_at(121.0), 0.0, band_at(100.0, 43) + band_at(144.0, 9), []).cut == 29

  beside = Parting(pebble_at(88.0), 0.0, band_at(100.0, 43), [])
  expect Parting(pebble_at(121.0), 0.0, band_at(100.0, 43), [beside]).cut == 14
}

test "the opening starts shut, clears the whole stone, and shuts again" {
  stone = pebble_at(120.5)
  parting = Parting(stone, 0.0, band_at(100.0, 42), [])
  expect parting.opening(0.0) == (120.5, 120.5) and parting.opening(99.0) == (120.5, 120.5)
  for y in 35..65 {
    (left, right) = parting.opening(F64(y))
    expect min(stone.distance_to(left, F64(y)), stone.distance_to(right, F64(y))) > 0.8
  }
}
