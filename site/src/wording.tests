import ./cloth { Request }
import ./cord
import ./playing { plaited }
import ./samples

const invitation = "Tap the gold dots to call that color there."
const none_now = "No gold dots just now. Choose another color."
const used_up = "Gold is used up. Choose another color."

test "to the end of a hanging, the hint goes by the lit dots and then by the cords' lengths" {
  set_time_limit(120s)
  var hanging = plaited(Hanging(each(1, 70)), to: 780), said = Set<Text>()
  while hanging.front_row() < 825 {
    hanging.plait()
    for dye in 0..cord.dye_count {
      longest = hanging.cloth.hung.filter(cord => cord.dye == dye).map(cord => cord.length).max()
      expected = if dots.of(hanging, dye).any(dot => dot.is_lit) {
        invitation
      } else if (longest else 0) > hanging.cloth.plaited {
        none_now
      } else {
        used_up
      }

      expect hint(:color(dye), "gold", hanging) == expected
      said.add(expected)
    }
  }

  expect said.size == 3
}

test "a color that was left out is said not to be threaded, and one that has ended is used up" {
  var hanging = Hanging.threaded(70, samples.two_bands)
  expect hanging.ask(Request { dye: 0, row: 100, x: 190.0 }) fails Refusal.not_threaded
  expect hanging.ask(Request { dye: 5, row: 220, x: 190.0 }) fails Refusal.used_up
  hanging = plaited(hanging, to: 200)
  expect hint(:color(0), "pink", hanging) == "No pink cord is threaded. Choose another color."
  expect hint(:color(5), "blue", hanging) == "Blue is used up. Choose another color."
}

test "a tap or an undo that would crowd the cords or break a promise is told so" {
  expect explain(:no_room, "gold") == "That would leave the cords too little room."
  expect explain_undo(:promised) == "Undoing that would keep a promised color from its spot."
}
