test "scattered stones lie apart, between the two heights" (seed: u16) {
  var rng = random.new(seed)
  stones = scatter(edit rng, 100.0, 700.0)
  expect stones.count(stone => stone.kind == :pebble) >= 8
  expect stones.count(stone => stone.kind == :bead) >= 8
  for k, stone in stones {
    expect 100.0 <= stone.y <= 700.0 and 0.0 < stone.x < wall.width
    for other in stones[..k] {
      expect (stone.x - other.x).hypot(stone.y - other.y) > stone.radius + other.radius + 20.0
    }
  }
}

test "a stone doesn't fit over the edge of the wall, or against another" {
  stone = Stone { kind: :pebble, x: 50.0, y: 50.0, radius: 10.0 }
  expect Stone { ..stone, x: 75.0 }.fits_among([stone], 5.0)
  expect not Stone { ..stone, x: 74.0 }.fits_among([stone], 5.0)
  expect not Stone { ..stone, x: 9.0 }.fits_among([], 5.0)
  expect not Stone { ..stone, x: wall.width - 9.0 }.fits_among([], 5.0)
}
