import random

fn Course.sizes(self) -> List<Int> { row.bands(@places).map(band => band.size()) }

fn Course.run_to(edit self, y: F64, stones: [Stone]) {
  while wall.y_of(@row) < y { self = @next(List.filled(@places.size, true), stones) }
}

// One band that has had time to gather, and a stone that lies ahead of its middle.
fn band_above(kind: stones.Kind, radius: F64) -> (Course, Stone) {
  var course = Course([60], 1)
  course.run_to(150.0, [])
  (course, Stone { kind, x: course.places[30].x, y: 151.0 + 14.0 + radius * 3.2, radius })
}

test "a band divides around a bead, and merges again below it" {
  var (course, bead) = band_above(:bead, 4.0)
  course.run_to(bead.y, [bead])
  [left, right] = course.sizes() else panic("it didn't divide in two")
  expect left + right == 60 and course.places[left - 1].x < bead.x - 4.0
  expect course.places[left].x > bead.x + 4.0
  course.run_to(bead.y + 50.0, [bead])
  expect course.sizes() == [60]
}

test "a band closes again if the pebble that it was parting for is taken away" {
  var (course, pebble) = band_above(:pebble, 15.0)
  course.run_to(165.0, [pebble])
  expect course.sizes().size == 2
  course.run_to(pebble.y, [])
  expect course.sizes() == [60]
}

test "meetings alternate like the joints in a brick wall" {
  var course = Course([6, 6], 1)
  course.run_to(wall.y_of(first_plaited_row), [])
  expect List.filled_by(12, k => k).filter(k => course.meets(k)) == [0, 2, 4, 6, 8, 10]
  course.run_to(wall.y_of(first_plaited_row + 1), [])
  expect List.filled_by(12, k => k).filter(k => course.meets(k)) == [1, 3, 7, 9]
}

test "a band closes up when one of its cords ends" {
  course = Course([3, 3], 1)
  expect course.next([true, true, false, true, true, true], []).sizes() == [2, 3]
  expect course.next([true, true, true, false, false, false], []).sizes() == [3]
}

test "cords stay in order, on the wall and out of the stones" {
  seed = each(0..12)
  var rng = random.new(seed), course = Course(List.filled(9, 24), u16(seed))
  strewn = stones.scatter(edit rng, 70.0, 600.0)
  for r in 1..500 {
    course.run_to(wall.y_of(r), strewn)
    xs = course.places.map(place => place.x)
    expect xs == xs.sorted() and xs[0] >= 0.0 and xs[215] <= wall.width
    for stone in strewn.filter(stone => (stone.y - wall.y_of(r)).abs() < stone.radius) {
      expect xs.all(x => stone.distance_to(x, wall.y_of(r)) > 0.5)
    }
  }
}
