import ./cord

const invitation = "Tap the gold dots to call that color there."
const none_now = "No gold dots just now. Choose another color."
const used_up = "Gold is used up. Choose another color."

test "to the end of a hanging, the hint goes by the lit dots and then by the cords' lengths" {
  set_time_limit(120s)
  var hanging = Hanging(u16(each(1, 70))), said = Set<Text>()
  for _ in 0..780 { hanging.plait() }
  while hanging.front_row() < 825 {
    hanging.plait()
    for dye in 0..cord.dye_count {
      longest = hanging.cloth.hung.filter(cord => cord.dye == dye).map(cord => cord.length).max()
      expected = if dots.of(hanging, dye).any(dot => dot.is_lit) {
        invitation
      } else if (longest else 0) > hanging.cloth.plaited {
        none_now
      } else {
        used_up
      }

      expect hint(:color(dye), "gold", hanging) == expected
      said.add(expected)
    }
  }

  expect said.size == 3
}
