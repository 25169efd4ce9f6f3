import ../call { Call }
import ../playing { plaited }

test "a promise that's withdrawn sends no cord, and the others still arrive" {
  (kept, withdrawn) =
    (Request { dye: 4, row: 150, x: 262.0 }, Request { dye: 3, row: 130, x: 190.0 })
  var hanging = plaited(Hanging(1), to: 70)
  hanging.ask(withdrawn)
  hanging.ask(kept)
  hanging = plaited(hanging, to: 75)
  hanging.withdraw(0)
  expect hanging.cloth.promises == [kept]
    and hanging.draft.calls == [Call { request: kept, pull: :near }]
  expect hanging.draft.routes.map(route => route.request) == [kept]
  hanging = plaited(hanging, to: 150)
  expect has_arrived(hanging, kept) and not has_arrived(hanging, withdrawn)
}

test "a promise can be withdrawn until its row is plaited" {
  var hanging = plaited(Hanging(1), to: 70)
  hanging.ask(Request { dye: 3, row: 130, x: 190.0 })
  hanging = plaited(hanging, to: 129)
  var in_time = copy hanging
  in_time.withdraw(0)
  hanging.plait()
  expect in_time.cloth.promises.is_empty() and hanging.withdraw(0) fails Refusal.plaited
}

test "a promise is withdrawn even if another has come to depend on its way" {
  kept = Request { dye: 2, row: 139, x: 175.0 }
  var hanging = plaited(Hanging(15), to: 70)
  hanging.ask(kept)
  hanging.ask(Request { dye: 0, row: 149, x: 166.0 })
  hanging = plaited(hanging, to: 95)
  before = hanging
  hanging.withdraw(1)
  expect hanging.cloth.promises == [kept] and hanging.cloth.rows == before.cloth.rows
  hanging = plaited(hanging, to: 139)
  expect has_arrived(hanging, kept)
}

test "a stone goes back for as long as the cords can part, though a new one would be too close" {
  var hanging = plaited(Hanging(70), to: 70)
  lifted = stone_at(hanging, 100.0, 172.0)
  hanging.lift(lifted)
  hanging = plaited(hanging, to: 110)
  expect hanging.check_spot(lifted) fails Refusal.too_close
  var in_time = copy hanging
  in_time.put_back(lifted)
  in_time = plaited(in_time, to: 160)
  expect in_time.draft.stones().has(lifted) and is_clear_of(in_time, lifted)
  expect_no_crush_or_kink(in_time)

  hanging = plaited(hanging, to: 120)
  expect hanging.put_back(lifted) fails Refusal.too_close
  hanging = plaited(hanging, to: 125)
  expect hanging.put_back(lifted) fails Refusal.plaited
}

// Asks for the color that the plan has nearest to a spot.
fn Hanging.ask_near(edit self, x: F64, number: Int) {
  there = @cloth.rows[number]
  k = List.filled_by(there.places.size, k => k).min_by(k => (there.places[k].x - x).abs())
    else panic("the row is empty")
  request = Request { dye: there.cords[k].dye, row: number, x: there.places[k].x }
  @ask(request)
}

test "a stone goes back beside a promise that it lay beside, but not onto one" {
  var beside = plaited(Hanging(70), to: 70)
  lifted = stone_at(beside, 190.0, 209.0)
  var onto = copy beside
  beside.ask_near(lifted.x - lifted.radius - 3.0, 167)
  beside.lift(lifted)
  beside.plait()
  expect beside.check_spot(lifted) fails Refusal.occupied and beside.put_back(lifted) succeeds

  onto.lift(lifted)
  onto.ask_near(lifted.x - lifted.radius - 1.0, 167)
  expect onto.put_back(lifted) fails Refusal.promised
}
