import ./row

fn finished(seed: u16) -> Hanging {
  var hanging = Hanging(seed)
  while not hanging.is_finished() { hanging.plait() }
  hanging
}

test "hundreds of cords are hung, in every color, and each ends at its own length" {
  hanging = finished(each(1, 2))
  hung = hanging.cloth.hung
  expect hung.size == 216 and Set.of(hung.map(cord => cord.dye)).size == 6

  var rows_of = List.filled(hung.size, 0)
  for row in hanging.cloth.rows {
    for cord in row.cords { rows_of[cord.id] += 1 }
  }

  expect rows_of == hung.map(cord => Int(cord.length))
}

test "bands go on dividing and merging, and never settle into one sheet or into wisps" {
  hanging = finished(each(1, 2, 3))
  counts = hanging.cloth.rows[..warp.shortest].map(one => row.bands(one.places).size)
  changes = List.filled_by(counts.size - 1, r => counts[r + 1] - counts[r])
  expect changes.count(change => change > 0) >= 15 and changes.count(change => change < 0) >= 15
  expect counts.all(count => 2 <= count <= 18)
}

fn plaited_to(number: Int, seed: u16 = 1) -> Hanging {
  var hanging = Hanging(seed)
  while hanging.front_row() < number { hanging.plait() }
  hanging
}

// This looks at the plaited row itself, and not at what the cloth says of it.
fn has_arrived(hanging: Hanging, request: Request) -> Bool {
  there = hanging.cloth.rows[request.row]
  request.row <= hanging.front_row()
    and List
      .filled_by(there.cords.size, k => k)
      .any(k => there.cords[k].dye == request.dye and (there.places[k].x - request.x).abs() <= 1.0)
}

test "a color is brought to a spot where it wouldn't have been" {
  request = Request { dye: 3, row: 130, x: 190.0 }
  expect not has_arrived(plaited_to(130), request)

  var hanging = plaited_to(70)
  hanging.ask(request)
  while hanging.front_row() < 130 { hanging.plait() }
  expect has_arrived(hanging, request)
}

test "a band bends to reach a spot that it would have missed" {
  var hanging = plaited_to(70)
  edge = hanging.cloth.rows[140].places[215].x
  request = Request { dye: hanging.front().cords[215].dye, row: 140, x: edge + 8.0 }
  hanging.ask(request)
  expect request.met_at(hanging.cloth.rows[140]) is not none
}

test "each refusal has its reason, and changes nothing" {
  var hanging = plaited_to(70)
  before = hanging
  stone = hanging.draft.stones.first_where(stone => stone.y > 150.0) else panic("there's no stone")
  expect hanging.ask(Request { dye: 0, row: 70, x: 30.0 }) fails Refusal.plaited
  expect hanging.ask(Request {
    dye: 0,
    row: wall.row_at(stone.y),
    x: stone.x,
  }) fails Refusal.occupied

  expect hanging.ask(Request { dye: 0, row: 900, x: 190.0 }) fails Refusal.used_up
  expect hanging.ask(Request { dye: 0, row: 75, x: 100.0 }) fails Refusal.no_band

  // The nearest cream cord is a third of the way across the wall.
  expect hanging.ask(Request { dye: 3, row: 90, x: 20.0 }) fails Refusal.out_of_reach
  expect hanging == before
}

test "under a hail of requests, each one that's accepted arrives" {
  set_time_limit(120s)
  seed = each(1, 2)
  var hanging = Hanging(u16(seed)), rng = random.new(seed), accepted = List<Request>()
  while not hanging.is_finished() {
    number = hanging.front_row() + rng.between(0, 90)
    request = Request { dye: rng.below(6), row: number, x: rng.float() * wall.width }
    var is_accepted = true
    hanging.ask(request) catch _ { is_accepted = false }
    if is_accepted { accepted.push(request) }
    for _ in 0..8 { hanging.plait() }
  }

  expect accepted.size > 25 and accepted.any(request => request.row > warp.shortest + 50)
  expect accepted.all(request => has_arrived(hanging, request))
}
