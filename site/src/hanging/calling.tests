import ../playing { flowers, plaited }
import ../samples
import ../threading { Bundle }

test "a color is brought to a spot where it wouldn't have been" {
  request = Request { dye: 3, row: 130, x: 190.0 }
  expect not has_arrived(plaited(Hanging(1), to: 130), request)

  var hanging = plaited(Hanging(1), to: 70)
  hanging.ask(request)
  hanging = plaited(hanging, to: 130)
  expect has_arrived(hanging, request)
}

test "a band bends to reach a spot that it would have missed" {
  var hanging = plaited(Hanging(1), to: 70)
  edge = hanging.cloth.rows[140].places[215].x
  request = Request { dye: hanging.front().cords[215].dye, row: 140, x: edge + 8.0 }
  hanging.ask(request)
  expect request.met_at(hanging.cloth.rows[140]) is not none
}

test "each refusal has its reason, and changes nothing" {
  var hanging = plaited(Hanging(1), to: 70)
  before = hanging
  stone =
    hanging.draft.stones().first_where(stone => stone.y > 150.0) else panic("there's no stone")
  expect hanging.ask(Request { dye: 0, row: 70, x: 30.0 }) fails Refusal.plaited
  expect hanging.ask(Request {
    dye: 0,
    row: wall.row_at(stone.y),
    x: stone.x,
  }) fails Refusal.occupied

  expect hanging.ask(Request { dye: 0, row: 900, x: 190.0 }) fails Refusal.used_up
  expect hanging.ask(Request { dye: 0, row: 75, x: 100.0 }) fails Refusal.no_band

  // The nearest cream cord is a third of the way across the wall.
  expect hanging.ask(Request { dye: 3, row: 90, x: 20.0 }) fails Refusal.out_of_reach
  expect hanging == before
}

test "under a hail of requests, each one that's accepted arrives" {
  set_time_limit(120s)
  seed = each(1, 2)
  var hanging = Hanging(u16(seed)), rng = random.new(seed), accepted = List<Request>()
  while not hanging.is_finished() {
    number = hanging.front_row() + rng.between(0, 90)
    request = Request { dye: rng.below(6), row: number, x: rng.float() * wall.width }
    var is_accepted = true
    hanging.ask(request) catch _ { is_accepted = false }
    if is_accepted { accepted.push(request) }
    hanging = plaited(hanging, to: hanging.front_row() + 8)
  }

  expect accepted.size > 25 and accepted.any(request => request.row > warp.shortest + 50)
  expect accepted.all(request => has_arrived(hanging, request))
  expect_no_crush_or_kink(hanging)
  expect_no_wisp(hanging)
  expect_over_and_under(hanging)
}

test "a color can be called to a spot at a band's edge that it was coming to anyway" {
  var hanging = plaited(Hanging(28), to: 235)
  request = Request { dye: 5, row: 286, x: 366.4 }
  expect has_arrived(plaited(Hanging(28), to: 286), request)
  expect hanging.ask(request) succeeds
}

test "a lone band bends right across the wall if it has the time, and says so if it hasn't" {
  var world = samples.hung(samples.plain_band)
  expect world.tap(350.0, 60.0) fails Refusal.no_band
  world.tap(each(280.0, 350.0, 30.0), 600.0)
  expect flowers(edit world).size == 1
}

// A band can move 0.7 in a row, so these leave it some to spare. Each call is measured from the one
// above it, and the first from where the band hangs.
test "any lone band on a bare wall keeps calls that are 0.4 aside for each row, in any order" (
  seed: u16,
) {
  set_time_limit(120s)
  var rng = random.new(seed), spots = List<(F64, Int)>(), x = wall.width / 2.0, number = 10
  dyes = List.filled_by(rng.between(4, 40), k => cord.Dye(if k == 2 { 2 } else { 5 }))
  var world =
    samples.hung(Threading { bands: [Bundle { dyes, length: 820 }], is_strewn: false }, seed)
  loop {
    rows = rng.between(100, 470)
    number += rows
    if number >= 820 { break }
    x = (x + F64(rows) * if rng.chance(0.5) { 0.4 } else { -0.4 }).clamp(30.0, 350.0)
    spots.push((x, number))
  }

  rng.shuffle(edit spots)
  for (across, down) in spots { world.tap(across, wall.y_of(down)) }
  expect flowers(edit world) == List.filled(spots.size, Size(2))
}
