import ../playing { plaited }
import ../samples

// The plan is mostly made a row at a time, while requests are met and forgotten.
test "a bookmark gives the plan again, however that was come by" (seed: u16) {
  set_time_limit(120s)
  var rng = random.new(seed)
  var hanging = if rng.chance(0.5) {
    Hanging(seed)
  } else {
    Hanging.threaded(seed, samples.at_random(edit rng))
  }

  while not hanging.is_finished() {
    var returned = copy hanging
    returned.return_to(hanging.bookmark())
    expect returned == hanging

    ask_around(edit hanging, edit rng)
    y = wall.y_of(hanging.front_row() + rng.between(30, 200))
    hanging.drop(Stone.random(edit rng, :pebble, rng.float() * wall.width, y)) catch _ {}
    hanging = plaited(hanging, to: hanging.front_row() + rng.between(1, 240))
  }
}

test "a bookmark gives the plan again after a strewn stone has been taken away" {
  var hanging = Hanging(1597)
  strewn = hanging.draft.stones().size
  while hanging.draft.stones().size == strewn { hanging.plait() }
  before = hanging
  hanging.return_to(before.bookmark())
  expect hanging == before
}
