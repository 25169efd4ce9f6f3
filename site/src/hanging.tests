import ./call { Call }
import ./cloth { Design }
import ./playing { plaited }
import ./row
import ./samples

test "hundreds of cords are hung, in every color, and each ends at its own length" {
  hanging = plaited(Hanging(each(1, 2)))
  hung = hanging.cloth.hung
  expect hung.size == 216 and Set.of(hung.map(cord => cord.dye)).size == 6

  var rows_of = List.filled(hung.size, 0)
  for row in hanging.cloth.rows {
    for cord in row.cords { rows_of[cord.id] += 1 }
  }

  expect rows_of == hung.map(cord => Int(cord.length))
}

test "bands go on dividing and merging, and never settle into one sheet or into wisps" {
  hanging = plaited(Hanging(each(1, 2, 3)))
  counts = hanging.cloth.rows[..warp.shortest].map(one => row.bands(one.places).size)
  changes = List.filled_by(counts.size - 1, r => counts[r + 1] - counts[r])
  expect changes.count(change => change > 0) >= 15 and changes.count(change => change < 0) >= 15
  expect counts.all(count => 2 <= count <= 18)
}

// It follows each cord by its id, and takes nothing from what a place says of its own drift.
fn expect_no_crush_or_kink(hanging: Hanging) {
  var left_at: List<F64?> = List.filled(hanging.cloth.hung.size, none)
  for one in hanging.cloth.rows {
    for k, cord in one.cords {
      x = one.places[k].x
      expect 0.0 <= x <= wall.width and (k == 0 or x - one.places[k - 1].x > 0.6)
      if left_at[cord.id] is some(above) { expect (x - above).abs() < 2.0 }
      left_at[cord.id] = one.places[one.exit(k)].x
    }
  }
}

// Until the first cord ends, only a split could make a band this thin.
fn expect_no_wisp(hanging: Hanging) {
  for one in hanging.cloth.rows[..warp.shortest] {
    expect row.bands(one.places).all(band => band.size() >= 4)
  }
}

// One cord of each crossing is on top, so neither is drawn through the other.
fn expect_over_and_under(hanging: Hanging) {
  for one in hanging.cloth.rows {
    for k, place in one.places {
      if one.crosses[k] {
        expect (place.layer == :under) != (one.places[k + 1].layer == :under)
      }
    }
  }
}

// Seed 46 once had cords less than 0.01 apart in row 440, and seed 70 a jump of 6 in row 129.
test "left alone, cords are never crushed or kinked, and get past every stone that was strewn" {
  set_time_limit(120s)
  seed = u16(each(46, 70, 1, 2, 3, 4, 5, 6))
  hanging = plaited(Hanging(seed))
  expect_no_crush_or_kink(hanging)
  expect_no_wisp(hanging)
  expect_over_and_under(hanging)
  expect hanging.draft.stones() == Hanging(seed).draft.stones()
  expect hanging.draft.stones().all(stone => is_clear_of(hanging, stone))
}

// Plaiting panics if the cloth refuses the planner's row, and no claim says that it won't.
test "whatever the seed, the hanging is plaited to its end" (seed: u16) {
  set_time_limit(120s)
  expect plaited(Hanging(seed)).front_row() <= warp.longest
}

test "the rare stone that's strewn where there's no way past it is the only one to go" {
  strewn = Hanging(1597).draft.stones()
  hanging = plaited(Hanging(1597))
  expect hanging.draft.stones().size == strewn.size - 1
  expect hanging.draft.stones().all(stone => strewn.has(stone) and is_clear_of(hanging, stone))
  expect_no_crush_or_kink(hanging)
}

test "bands that touch are interlaced, unless they're about to pass a stone on its two sides" {
  set_time_limit(120s)
  var hanging = plaited(Hanging(each(1, 46)), to: 36), merges = 0
  while hanging.front_row() + 12 < warp.shortest {
    hanging.plait()
    number = hanging.front_row()
    (here, next) = (hanging.front(), hanging.cloth.rows[number + 1])
    for k in 0..215 {
      if not here.places[k].ends_band { continue }
      gap = here.places[k + 1].x - here.places[k].x
      is_parting = hanging.courses[1].partings.any(
        way => way.cut == k + 1 and way.stone.y > wall.y_of(number + 1)
      )
      expect next.places[k].ends_band == (gap > 1.25 or is_parting)
      if next.places[k].ends_band { continue }

      merges += 1
      expect hanging.cloth.rows[number + 1..number + 12].any(one => one.crosses[k])
    }
  }

  expect merges >= 15
}

// This looks at the plaited row itself, and not at what the cloth says of it.
fn has_arrived(hanging: Hanging, request: Request) -> Bool {
  there = hanging.cloth.rows[request.row]
  request.row <= hanging.front_row()
    and List
      .filled_by(there.cords.size, k => k)
      .any(k => there.cords[k].dye == request.dye and (there.places[k].x - request.x).abs() <= 1.0)
}

test "a color is brought to a spot where it wouldn't have been" {
  request = Request { dye: 3, row: 130, x: 190.0 }
  expect not has_arrived(plaited(Hanging(1), to: 130), request)

  var hanging = plaited(Hanging(1), to: 70)
  hanging.ask(request)
  hanging = plaited(hanging, to: 130)
  expect has_arrived(hanging, request)
}

test "a band bends to reach a spot that it would have missed" {
  var hanging = plaited(Hanging(1), to: 70)
  edge = hanging.cloth.rows[140].places[215].x
  request = Request { dye: hanging.front().cords[215].dye, row: 140, x: edge + 8.0 }
  hanging.ask(request)
  expect request.met_at(hanging.cloth.rows[140]) is not none
}

test "each refusal has its reason, and changes nothing" {
  var hanging = plaited(Hanging(1), to: 70)
  before = hanging
  stone =
    hanging.draft.stones().first_where(stone => stone.y > 150.0) else panic("there's no stone")
  expect hanging.ask(Request { dye: 0, row: 70, x: 30.0 }) fails Refusal.plaited
  expect hanging.ask(Request {
    dye: 0,
    row: wall.row_at(stone.y),
    x: stone.x,
  }) fails Refusal.occupied

  expect hanging.ask(Request { dye: 0, row: 900, x: 190.0 }) fails Refusal.used_up
  expect hanging.ask(Request { dye: 0, row: 75, x: 100.0 }) fails Refusal.no_band

  // The nearest cream cord is a third of the way across the wall.
  expect hanging.ask(Request { dye: 3, row: 90, x: 20.0 }) fails Refusal.out_of_reach
  expect hanging == before
}

test "the cloth refuses a plan that just puts a cord at the spot, past dozens of others" {
  hanging = plaited(Hanging(1), to: 70)
  next = hanging.cloth.rows[71]
  var woven = hanging.cloth
  var design = Design { places: next.places, crosses: next.crosses }
  expect woven.replan([design], none)

  k = next.cords.find_where(cord => cord.dye == 3) else panic("no cord is cream")
  design.places[k].x = 5.0
  expect not woven.replan([design], Request { dye: 3, row: 71, x: 5.0 })
}

test "under a hail of requests, each one that's accepted arrives" {
  set_time_limit(120s)
  seed = each(1, 2)
  var hanging = Hanging(u16(seed)), rng = random.new(seed), accepted = List<Request>()
  while not hanging.is_finished() {
    number = hanging.front_row() + rng.between(0, 90)
    request = Request { dye: rng.below(6), row: number, x: rng.float() * wall.width }
    var is_accepted = true
    hanging.ask(request) catch _ { is_accepted = false }
    if is_accepted { accepted.push(request) }
    hanging = plaited(hanging, to: hanging.front_row() + 8)
  }

  expect accepted.size > 25 and accepted.any(request => request.row > warp.shortest + 50)
  expect accepted.all(request => has_arrived(hanging, request))
  expect_no_crush_or_kink(hanging)
  expect_no_wisp(hanging)
  expect_over_and_under(hanging)
}

// The plaiting has reached y = 87.5, and a band is planned to pass over this spot.
const pebble = Stone { kind: :pebble, x: 320.0, y: 205.0, radius: 9.0 }

fn is_clear_of(hanging: Hanging, stone: Stone) -> Bool {
  (top, bottom) = (wall.row_at(stone.y - stone.radius), wall.row_at(stone.y + stone.radius))
  List
    .filled_by(bottom - top + 1, k => top + k)
    .all(
      r => hanging.cloth.rows[r].places.all(place => stone.distance_to(place.x, wall.y_of(r)) > 0.0)
    )
}

test "the plan parts around a stone that's dropped, and closes again when it's lifted" {
  var hanging = plaited(Hanging(1), to: 70)
  before = hanging
  expect not is_clear_of(hanging, pebble)
  hanging.drop(pebble)
  expect is_clear_of(hanging, pebble)
  hanging.lift(pebble)
  expect hanging == before
}

test "a stone can't be moved where it's too late, or dropped on something" {
  var hanging = plaited(Hanging(1), to: 70)
  hanging.ask(Request { dye: 3, row: 130, x: 190.0 })
  before = hanging
  passed = hanging.draft.stones().min_by(stone => stone.y) else panic("there's no stone")
  expect hanging.drop(Stone { ..pebble, y: 80.0 }) fails Refusal.plaited
  expect hanging.drop(Stone { ..pebble, y: 110.0 }) fails Refusal.too_close
  expect hanging.drop(Stone { ..pebble, x: 190.0, y: 160.0 }) fails Refusal.occupied
  expect hanging.drop(Stone { ..pebble, x: 2.0 }) fails Refusal.occupied
  expect hanging.lift(passed) fails Refusal.plaited
  expect hanging == before
}

test "a wall of pebbles is refused before it leaves the cords too little room" {
  var hanging = plaited(Hanging(1), to: 70), refusals = List<Refusal>()
  for stone in copy hanging.draft.stones() {
    if 120.0 < stone.y < 260.0 { hanging.lift(stone) }
  }

  for k in 0..13 {
    hanging.drop(Stone { ..pebble, x: 20.0 + F64(k) * 28.0, radius: 12.0 }) catch refusal {
      refusals.push(refusal)
    }
  }

  expect 3 <= refusals.size <= 9 and refusals.all(refusal => refusal == :no_room)
}

test "a stone that there's no way past is taken away before the plan runs through it" {
  var hanging = Hanging(1)
  strewn = hanging.draft.stones()
  hanging.draft.add_stone(Stone { kind: :pebble, x: 190.0, y: 420.0, radius: 150.0 })
  hanging = plaited(hanging, to: 70)
  expect hanging.draft.stones() == strewn and hanging == plaited(Hanging(1), to: 70)
}

test "under a hail of stones and requests, no cord runs through a stone and no promise is broken" {
  set_time_limit(120s)
  seed = each(1, 2, 3)
  var hanging = Hanging(u16(seed)), rng = random.new(seed)
  strewn = hanging.draft.stones().size
  while not hanging.is_finished() {
    (x, number) = (rng.float() * wall.width, hanging.front_row() + rng.between(10, 130))
    {
      match rng.below(6) {
        0 => hanging.ask(Request { dye: rng.below(6), row: number, x })
        1 => hanging.lift(rng.choice(hanging.draft.stones()) else panic("there's no stone"))
        2 => hanging.drop(Stone.random(edit rng, :bead, x, wall.y_of(number)))
        else => hanging.drop(Stone.random(edit rng, :pebble, x, wall.y_of(number)))
      }
    } catch _ {}

    hanging = plaited(hanging, to: hanging.front_row() + 4)
  }

  expect hanging.draft.stones().size > strewn + 20
  expect hanging.draft.stones().all(stone => is_clear_of(hanging, stone))
  expect hanging.cloth.promises.all(request => has_arrived(hanging, request))
  expect_no_crush_or_kink(hanging)
  expect_no_wisp(hanging)
  expect_over_and_under(hanging)
}

test "a bead that's dropped well below the only promise isn't blamed for breaking it" {
  var hanging = plaited(Hanging(2), to: 600)
  hanging.ask(Request { dye: 4, row: 693, x: 123.0 })
  expect hanging.drop(Stone { kind: :bead, x: 20.0, y: 940.0, radius: 4.0 }) succeeds
}

// Tries a few requests at random, each for a spot that the plan has some cord at.
fn ask_around(edit hanging: Hanging, edit rng: random.Rng) {
  for _ in 0..4 {
    number = hanging.front_row() + rng.between(20, 90)
    x = rng.choice(hanging.cloth.rows[number].places)?.x else continue
    hanging.ask(Request { dye: rng.below(6), row: number, x }) catch _ {}
  }
}

test "a stone that's moved below every promise changes nothing on the way to them" {
  set_time_limit(120s)
  seed = each(1..=4)
  var hanging = plaited(Hanging(u16(seed)), to: 500), rng = random.new(seed), moved = 0
  while hanging.front_row() < 700 {
    ask_around(edit hanging, edit rng)
    hanging = plaited(hanging, to: hanging.front_row() + 15)
    last = hanging.draft.requests().map(request => request.row).max() else continue
    bead = Stone.random(edit rng, :bead, rng.float() * wall.width, wall.y_of(last) + 40.0)
    var changed = copy hanging
    changed.drop(bead) catch refusal {
      expect refusal != :promised
      continue
    }

    expect changed.cloth.rows[..=last] == hanging.cloth.rows[..=last]
    changed.lift(bead)
    expect changed.cloth.rows[..=last] == hanging.cloth.rows[..=last]
    moved += 1
  }

  expect moved >= 5
}

test "a color can be called to a spot at a band's edge that it was coming to anyway" {
  var hanging = plaited(Hanging(28), to: 235)
  request = Request { dye: 5, row: 286, x: 366.4 }
  expect has_arrived(plaited(Hanging(28), to: 286), request)
  expect hanging.ask(request) succeeds
}

// It counts the rows that each cord is in, and reads the bands off the first.
fn expect_hung_as(hanging: Hanging, threaded: Threading) {
  var rows_of = List.filled(hanging.cloth.hung.size, 0)
  for one in hanging.cloth.rows {
    for cord in one.cords { rows_of[cord.id] += 1 }
  }

  top = hanging.cloth.rows[0]
  expect row.bands(top.places).size == threaded.bands.size
  for b, band in row.bands(top.places) {
    cords = top.cords[band.from..band.to]
    expect cords.map(cord => cord.dye) == threaded.bands[b].dyes
    expect cords.all(cord => rows_of[cord.id] == threaded.bands[b].length)
  }
}

test "threadings at the limits hang as they were threaded, and plait to their ends" {
  set_time_limit(120s)
  threaded = each(
    samples.two_bands,
    samples.even(1, 4, 200),
    samples.even(1, 5, 820),
    samples.even(6, 40, 820),
    samples.even(12, 4, 820),
    samples.even(12, 20, 200),
  )
  hanging = plaited(Hanging.threaded(70, threaded))
  expect_hung_as(hanging, threaded)
  expect_no_crush_or_kink(hanging)
  expect_over_and_under(hanging)
}

test "a threaded wall is bare, or has the seed's stones down to the longest cord's end" {
  expect Hanging.threaded(70, samples.two_bands).draft.stones().is_empty()
  strewn = Hanging.threaded(70, Threading { ..samples.two_bands, is_strewn: true }).draft.stones()
  expect strewn == Hanging(70).draft.stones().filter(stone => stone.y <= 375.0)
  expect strewn.any(stone => stone.y > 250.0) and strewn.size < Hanging(70).draft.stones().size
}

// Whole bands end at once here, which never happens among cords that are drawn by lot.
test "any threading is plaited to its end, with stones and requests in its way" (seed: u16) {
  set_time_limit(120s)
  var rng = random.new(seed)
  threaded = samples.at_random(edit rng)
  var hanging = Hanging.threaded(seed, threaded)
  while not hanging.is_finished() {
    number = hanging.front_row() + rng.between(20, 130)
    x = (rng.choice(hanging.cloth.rows[number].places)?.x else 190.0) + rng.float() * 8.0 - 4.0
    {
      match rng.below(3) {
        0 => hanging.ask(Request { dye: rng.below(6), row: number, x })
        1 => hanging.drop(Stone.random(edit rng, :bead, x, wall.y_of(number)))
        else => hanging.drop(Stone.random(edit rng, :pebble, x, wall.y_of(number)))
      }
    } catch _ {}

    hanging = plaited(hanging, to: hanging.front_row() + 40)
  }

  expect_hung_as(hanging, threaded)
  expect hanging.draft.stones().all(stone => is_clear_of(hanging, stone))
  expect hanging.cloth.promises.all(request => has_arrived(hanging, request))
  expect_no_crush_or_kink(hanging)
}

test "a promise that's withdrawn sends no cord, and the others still arrive" {
  (kept, withdrawn) =
    (Request { dye: 4, row: 150, x: 262.0 }, Request { dye: 3, row: 130, x: 190.0 })
  var hanging = plaited(Hanging(1), to: 70)
  hanging.ask(withdrawn)
  hanging.ask(kept)
  hanging = plaited(hanging, to: 75)
  hanging.withdraw(0)
  expect hanging.cloth.promises == [kept]
    and hanging.draft.calls == [Call { request: kept, pull: :near }]
  expect hanging.draft.routes.map(route => route.request) == [kept]
  hanging = plaited(hanging, to: 150)
  expect has_arrived(hanging, kept) and not has_arrived(hanging, withdrawn)
}

test "a promise can be withdrawn until its row is plaited" {
  var hanging = plaited(Hanging(1), to: 70)
  hanging.ask(Request { dye: 3, row: 130, x: 190.0 })
  hanging = plaited(hanging, to: 129)
  var in_time = copy hanging
  in_time.withdraw(0)
  hanging.plait()
  expect in_time.cloth.promises.is_empty() and hanging.withdraw(0) fails Refusal.plaited
}

test "a promise is withdrawn even if another has come to depend on its way" {
  kept = Request { dye: 2, row: 139, x: 175.0 }
  var hanging = plaited(Hanging(15), to: 70)
  hanging.ask(kept)
  hanging.ask(Request { dye: 0, row: 149, x: 166.0 })
  hanging = plaited(hanging, to: 95)
  before = hanging
  hanging.withdraw(1)
  expect hanging.cloth.promises == [kept] and hanging.cloth.rows == before.cloth.rows
  hanging = plaited(hanging, to: 139)
  expect has_arrived(hanging, kept)
}

fn stone_at(hanging: Hanging, x: F64, y: F64) -> Stone {
  hanging.draft.stones().first_where(stone => stone.distance_to(x, y) < 0.0)
    else panic("there's no stone")
}

test "a stone goes back for as long as the cords can part, though a new one would be too close" {
  var hanging = plaited(Hanging(70), to: 70)
  lifted = stone_at(hanging, 100.0, 172.0)
  hanging.lift(lifted)
  hanging = plaited(hanging, to: 110)
  expect hanging.check_spot(lifted) fails Refusal.too_close
  var in_time = copy hanging
  in_time.put_back(lifted)
  in_time = plaited(in_time, to: 160)
  expect in_time.draft.stones().has(lifted) and is_clear_of(in_time, lifted)
  expect_no_crush_or_kink(in_time)

  hanging = plaited(hanging, to: 120)
  expect hanging.put_back(lifted) fails Refusal.too_close
  hanging = plaited(hanging, to: 125)
  expect hanging.put_back(lifted) fails Refusal.plaited
}

// Asks for the color that the plan has nearest to a spot.
fn Hanging.ask_near(edit self, x: F64, number: Int) {
  there = @cloth.rows[number]
  k = List.filled_by(there.places.size, k => k).min_by(k => (there.places[k].x - x).abs())
    else panic("the row is empty")
  request = Request { dye: there.cords[k].dye, row: number, x: there.places[k].x }
  @ask(request)
}

test "a stone goes back beside a promise that it lay beside, but not onto one" {
  var beside = plaited(Hanging(70), to: 70)
  lifted = stone_at(beside, 190.0, 209.0)
  var onto = copy beside
  beside.ask_near(lifted.x - lifted.radius - 3.0, 167)
  beside.lift(lifted)
  beside.plait()
  expect beside.check_spot(lifted) fails Refusal.occupied and beside.put_back(lifted) succeeds

  onto.lift(lifted)
  onto.ask_near(lifted.x - lifted.radius - 1.0, 167)
  expect onto.put_back(lifted) fails Refusal.promised
}

// The plan is mostly made a row at a time, while requests are met and forgotten.
test "a bookmark gives the plan again, however that was come by" (seed: u16) {
  set_time_limit(120s)
  var rng = random.new(seed)
  var hanging = if rng.chance(0.5) {
    Hanging(seed)
  } else {
    Hanging.threaded(seed, samples.at_random(edit rng))
  }

  while not hanging.is_finished() {
    var returned = copy hanging
    returned.return_to(hanging.bookmark())
    expect returned == hanging

    ask_around(edit hanging, edit rng)
    y = wall.y_of(hanging.front_row() + rng.between(30, 200))
    hanging.drop(Stone.random(edit rng, :pebble, rng.float() * wall.width, y)) catch _ {}
    hanging = plaited(hanging, to: hanging.front_row() + rng.between(1, 240))
  }
}

test "a bookmark gives the plan again after a strewn stone has been taken away" {
  var hanging = Hanging(1597)
  strewn = hanging.draft.stones().size
  while hanging.draft.stones().size == strewn { hanging.plait() }
  before = hanging
  hanging.return_to(before.bookmark())
  expect hanging == before
}

// Calls for a color, or drops a bead, and returns whether that was accepted.
fn Hanging.takes(edit self, dye: Dye?, x: F64, number: Int) -> Bool {
  {
    match dye {
      some(called) => @ask(Request { dye: called, row: number, x })
      none => @drop(Stone { kind: :bead, x, y: wall.y_of(number), radius: 4.0 })
    }
  } catch _ {
    return false
  }

  true
}

test "a stone that will go by itself refuses no tap below it, and no other stone goes" (seed: u16) {
  set_time_limit(120s)
  var rng = random.new(seed)
  var without = Hanging.threaded(seed, samples.even(rng.between(2, 6), 24, 820))
  var hanging = copy without
  boulder = Stone { kind: :pebble, x: 190.0, y: 390.0 + rng.float() * 50.0, radius: 185.0 }
  hanging.draft.add_stone(boulder)
  (dye, x, number) = (
    if rng.chance(0.5) { some(Dye(rng.below(6))) } else { none },
    100.0 + rng.float() * 180.0,
    rng.between(510, 560),
  )
  before = hanging
  is_taken = hanging.takes(dye, x, number)
  expect is_taken == without.takes(dye, x, number)
  expect if is_taken { hanging.draft.stones() == without.draft.stones() } else { hanging == before }
}

test "a stone that would stay is never taken away to make room for a tap" {
  set_time_limit(120s)
  var hanging = plaited(Hanging(1597), to: 70), rng = random.new(1), taken = 0
  lasting = plaited(Hanging(1597)).draft.stones()
  var without = copy hanging
  without.lift(stone_at(hanging, 104.0, 651.0))
  for _ in 0..40 {
    var changed = copy hanging, twin = copy without
    dropped = Stone.random(edit rng, :pebble, rng.float() * wall.width, 700.0 + rng.float() * 200.0)
    twin.drop(dropped) catch _ {
      expect changed.drop(dropped) fails _
      continue
    }

    changed.drop(dropped)
    expect lasting.all(stone => changed.draft.stones().has(stone))
    taken += 1
  }

  expect taken >= 10
}

test "any stone that's ahead of the plaiting and clear of the plan is accepted, and stays" (
  seed: u16,
) {
  set_time_limit(120s)
  var rng = random.new(seed)
  var hanging = Hanging.threaded(seed, samples.at_random(edit rng)), dropped = List<Stone>()
  for _ in 0..8 {
    ask_around(edit hanging, edit rng)
    front = wall.y_of(hanging.front_row())
    kind = if rng.chance(0.5) { stones.Kind.bead } else { stones.Kind.pebble }
    stone = Stone.random(edit rng, kind, rng.float() * wall.width, front + rng.float() * 60.0)
    is_aside = stone.y - stone.radius > front
      and is_clear_of(hanging, Stone { ..stone, radius: stone.radius + 0.5 })
    if is_aside and hanging.has_room_for(stone) {
      hanging.drop(stone)
      dropped.push(stone)
    }

    hanging = plaited(hanging, to: hanging.front_row() + rng.below(6))
  }

  hanging = plaited(hanging, to: hanging.front_row() + 70)
  expect dropped.all(stone => hanging.draft.stones().has(stone) and is_clear_of(hanging, stone))
}
