// The first hanging has a bead of radius 4 at about (113, 185), and open linen at (125, 215).
fn pebble_at(x: F64, y: F64) -> Deed { Hand { tool: :stone(:pebble) }.deed_at(x, y, Hanging(1)) }

test "a tap with a color asks for it in the nearest row" {
  hand = Hand { tool: :color(4) }
  expect hand.deed_at(100.0, 201.0, Hanging(1)) == :ask(Request { dye: 4, row: 161, x: 100.0 })
  expect hand.deed_at(100.0, -9.0, Hanging(1)) == :ask(Request { dye: 4, row: 0, x: 100.0 })
}

test "a tap on a stone picks it up" {
  expect pebble_at(113.0, 185.0) is :lift(Stone { kind: :bead, .. })
}

test "a pebble is only as large as its spot allows" {
  (:drop(roomy), :drop(tight)) =
    (pebble_at(125.0, 215.0), pebble_at(126.0, 185.0)) else panic("not drops")
  expect roomy.radius >= 8.0 and 5.5 <= tight.radius < 7.5
  var hanging = Hanging(1)
  expect hanging.drop(tight) succeeds
}
