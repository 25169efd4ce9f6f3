import random
import ./cloth { Request }
import ./hanging { Refusal }
import ./maker { Maker }
import ./playing { plait_rows }
import ./samples
import ./wall
import ./world { World }

// How far a spot is from having room for a flower. It's negative if it has none.
fn leeway(hanging: Hanging, dot: Dot) -> F64 {
  y = wall.y_of(dot.row)
  gaps = hanging.draft.stones().map(stone => stone.distance_to(dot.x, y) - 2.0)
    + hanging.cloth.promises.map(promise => promise.distance_to(dot.x, y) - 8.0)
  gaps.min() else panic("there are no stones")
}

fn is_told_occupied(hanging: Hanging, dye: Dye, dot: Dot) -> Bool {
  var asked = copy hanging
  asked.ask(Request { dye, row: dot.row, x: dot.x }) catch refusal {
    return refusal == Refusal.occupied
  }

  false
}

test "a dot is lit just if its color can come and nothing is in the way" {
  set_time_limit(120s)
  seed = each(1, 70)
  var hanging = Hanging(u16(seed)), rng = random.new(seed), maker = Maker(u16(seed), 0), put_out = 0
  while not hanging.is_finished() {
    hanging.plait()
    _ = maker.act(edit hanging)
    if hanging.front_row() % 61 != 0 { continue }

    dye = rng.below(cord.dye_count)
    (shown, can_come) = (of(hanging, dye), reach.keeping_promises(hanging, dye, rows_shown))
    for dot in shown {
      k = hanging.cloth.rows[dot.row].places.find_where(place => place.x == dot.x)
        else panic("a dot is where no cord is")
      comes = can_come[dot.row - hanging.front_row() - 1][k]
      expect dot.is_lit == (comes and leeway(hanging, dot) >= 0.0)
      if comes and not dot.is_lit {
        expect is_told_occupied(hanging, dye, dot)
        put_out += 1
      }
    }

    // A tap takes a while to plan, so only the lit dot with the least room is tried.
    tightest = shown.filter(dot => dot.is_lit).min_by(dot => leeway(hanging, dot)) else continue
    expect not is_told_occupied(hanging, dye, tightest)
  }

  expect put_out > 300
}

// The lit dots, and those of them at which a call is refused.
fn World.try_dots(self, dye: Dye, every_nth: Int = 1) -> (List<Request>, List<Request>) {
  lit = of(@hanging, dye)
    .filter(dot => dot.is_lit)
    .map(dot => Request { dye, row: dot.row, x: dot.x })
  var refused = List<Request>()
  for k in 0..lit.size by every_nth {
    var asked = copy @hanging
    asked.ask(lit[k]) catch _ { refused.push(lit[k]) }
  }

  (lit, refused)
}

test "after a call for the only gold cord, the dots that stay lit can be called" {
  set_time_limit(120s)
  var world = samples.hung(samples.accent_band)
  world.tap(190.0, 60.0)
  (lit, refused) = world.try_dots(2)
  expect lit.count(dot => dot.distance_to(190.0, 150.0) < 6.0) >= 6
  expect refused == []
}

test "whatever has been promised of a scarce color, its lit dots can be called" (seed: u16) {
  set_time_limit(120s)
  var rng = random.new(seed)
  var world = samples.with_accents(seed, rng.between(1, 3), edit rng)
  dye = world.hanging.cloth.hung.map(cord => cord.dye).min() else panic("no cord is hung")
  world.hand.tool = :color(dye)
  for _ in 0..rng.between(1, 5) {
    world.tap(175.0 + rng.float() * 30.0, 30.0 + rng.float() * 200.0) catch _ {}
  }

  expect world.try_dots(dye, every_nth: 37).1 == []
}

// The slow and obvious search, for the only gold cord: every position that it can have in each row.
fn can_also_pass(hanging: Hanging, dot: Dot) -> Bool {
  var can_be = hanging.cloth.rows[hanging.front_row() + 1].cords.map(cord => cord.dye == 2)
  for course in hanging.courses[1..] {
    for k, place in course.places {
      if course.row == dot.row and place.x != dot.x { can_be[k] = false }
      for promise in hanging.cloth.promises {
        if course.row == promise.row and (place.x - promise.x).abs() > 1.0 { can_be[k] = false }
      }
    }

    can_be = List.filled_by(can_be.size, k => can_be[k] or can_be[course.partner(k)])
  }

  can_be.has(true)
}

test "the dots that go dark are just those that the only gold cord's promises rule out" {
  set_time_limit(120s)
  var world = samples.hung(samples.accent_band)
  for (x, y) in [(190.0, 60.0), (184.0, 130.0), (196.0, 170.0)][..each(1, 3)] { world.tap(x, y) }
  plait_rows(edit world, each(0, 25))
  for dot in of(world.hanging, 2) {
    expect dot.is_lit
      == (can_also_pass(world.hanging, dot) and not world.hanging.is_occupied(dot.x, dot.row))
  }
}
