import ./hanging { Hanging }
import ./warp

// A band of `size` cords, whose first is at `left`.
fn band_at(left: F64, size: Size) -> List<Place> {
  List.filled_by(size, k => Place { x: left + F64(k), ends_band: k == size - 1 })
}

fn pebble_at(x: F64, y: F64 = 50.0) -> Stone { Stone { kind: :pebble, x, y, radius: 9.1 } }

fn parted(stone: Stone, y: F64, places: [Place], others: [Parting]) -> Parting {
  Parting(stone, y, places, others) else panic("there's no way past it")
}

test "a stone under the middle of a band halves it" {
  parting = parted(pebble_at(120.5), 0.0, band_at(10.0, 8) + band_at(100.0, 42), [])
  expect parting.cut == 29 and parting.shares == (21, 21)
}

test "a band passes a stone that's well to one side" {
  expect parted(pebble_at(60.0), 0.0, band_at(100.0, 42), []).cut == 0
  expect parted(pebble_at(200.0), 0.0, band_at(100.0, 42), []).cut == 42
  expect parted(pebble_at(200.0), 0.0, band_at(100.0, 42), []).shares is none
}

// In each case there's room for about 13 cords on one side of the stone, and 26 on the other.
test "fewer cords go to the side that's hemmed in by the wall, a band or a stone" {
  expect parted(pebble_at(23.0), 0.0, band_at(2.0, 43), []).cut == 14
  expect parted(pebble_at(121.0), 0.0, band_at(100.0, 43) + band_at(144.0, 9), []).cut == 29

  beside = parted(pebble_at(88.0), 0.0, band_at(100.0, 43), [])
  expect parted(pebble_at(121.0), 0.0, band_at(100.0, 43), [beside]).cut == 14
}

// The first bead sends every cord to its left. The room would send 43 to the right of the second,
// but the two openings are only 20.2 apart, which is enough for 33.
test "no more cords go between two stones than can be squeezed through" {
  places = band_at(95.0, 4) + band_at(100.0, 100)
  first = Parting.at(104, Stone { kind: :bead, x: 160.0, y: 200.0, radius: 4.0 }, 0.0, places)
  second = Stone { ..first.stone, x: 130.0 }
  expect fair_cut(second, 0.0, places, [first]) == 104 - 43
  expect parted(second, 0.0, places, [first]).cut == 104 - 33
}

test "there's no way past a stone that's too wide, or that's seen too late" {
  places = band_at(90.0, 200)
  expect Parting(Stone { ..pebble_at(190.0, 500.0), radius: 120.0 }, 0.0, places, []) is not none
  expect Parting(Stone { ..pebble_at(190.0, 500.0), radius: 130.0 }, 0.0, places, []) is none
  expect Parting(pebble_at(190.0), 30.0, places, []) is not none
  expect Parting(pebble_at(190.0), 44.0, places, []) is none
}

test "the opening starts shut, clears the whole stone, and shuts again" {
  stone = pebble_at(120.5)
  parting = parted(stone, 0.0, band_at(100.0, 42), [])
  expect parting.opening(0.0) == (120.5, 120.5) and parting.opening(99.0) == (120.5, 120.5)
  for y in 35..65 {
    (left, right) = parting.opening(F64(y))
    expect min(stone.distance_to(left, F64(y)), stone.distance_to(right, F64(y))) > 0.8
  }
}

// The claims allow another cut wherever the fair one doesn't fit, so this sees that it mostly does.
test "in a whole hanging, bands are plaited into the branches that the room gives them" {
  set_time_limit(120s)
  var hanging = Hanging(u16(each(1, 46, 70))), splits = 0, fair_splits = 0
  while hanging.front_row() + 1 < warp.shortest {
    above = copy hanging.front().places
    hanging.plait()
    (y, partings) = (wall.y_of(hanging.front_row()), hanging.courses[0].partings)
    [way] = partings.filter(parting => parting.top == y) else continue

    // The only new gap is the one between this parting's branches.
    below = hanging.front().places
    gaps = List.filled_by(216, k => k).filter(k => below[k].ends_band and not above[k].ends_band)
    expect gaps == if way.shares is none { [] } else { [way.cut - 1] }
    (left, right) = way.shares else continue
    band = Band { from: way.cut - left, to: way.cut + right }
    expect row.bands(above).has(band)

    (left_room, right_room) = room_beside(way.stone, y, band, above, partings[..partings.size - 1])
    splits += 1
    if (left, right) == room.share(band.size(), left_room, right_room) { fair_splits += 1 }
  }

  expect splits >= 20 and fair_splits >= splits - 2
}
