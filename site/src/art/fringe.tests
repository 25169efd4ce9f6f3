import ../playing { run }

test "each loose end starts where its cord leaves the fabric, and no cord is left out" {
  var world = World(1)
  world.step(each(0.0, 0.1, 0.19))
  first = world.hanging.front_row() - 1
  row = world.hanging.cloth.rows[first]
  fringe = Fringe(world, first)
  starts =
    fringe.pieces.filter(piece => piece.top == F32(wall.y_of(first))).map(piece => piece.xs.y)
  expect starts == row.places.map(place => F32(place.x))
  expect fringe.tips.size == 216
}

test "a loose end is never longer than what's left of its cord" {
  var world = World(1)
  run(edit world, 110, frame: 0.1)
  first = world.hanging.front_row() - 1
  cords = world.hanging.cloth.rows[first].cords
  tips = Fringe(world, first).tips
  expect cords.any(cord => cord.length < first + 10)
  for k, cord in cords {
    expect F32(wall.y_of(min(cord.length, first + 12))) <= tips[k].y <= F32(wall.y_of(cord.length))
  }
}

test "the pointer brushes the loose ends aside, and leaves far ones alone" {
  var world = World(1)
  first = world.hanging.front_row() - 1
  before = Fringe(world, first).tips
  world.hand.hover = (160.0, 104.0)
  after = Fringe(world, first).tips
  expect before.count(tip => 158.0 < tip.x < 162.0) >= 3
    and after.count(tip => 158.0 < tip.x < 162.0) <= 1
  expect after[..48] == before[..48]
}

test "no loose end hangs below the depth at which the chalk figures have gone" {
  var world = World(1)
  world.step(each(0.0, 0.1, 0.19))
  lowest = Fringe(world, world.hanging.front_row() - 1).tips.map(tip => F64(tip.y)).max() else 0.0

  // A brass tip's radius is 1.05.
  expect depth - 1.0 < lowest + 1.05 - world.front() <= depth
}
