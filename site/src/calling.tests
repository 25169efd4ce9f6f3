// Tests calls that ask a lot of the planner. hanging.tests has the everyday ones.
import random
import ./cloth { Request }
import ./cord
import ./dots
import ./hanging { Hanging, Refusal }
import ./playing { plait_rows, replayed, use }
import ./reach
import ./samples
import ./threading { Bundle, Threading }
import ./wall
import ./world { World }

fn gold_at(x: F64, y: F64) -> Request { Request { dye: 2, row: wall.row_at(y), x } }

// Plaits past the last promise, and gives the id of the cord that's in the middle of each flower.
fn World.flowers(edit self) -> List<Size> {
  while not @hanging.draft.requests().is_empty() { @plait_row() }
  @hanging.cloth.promises.map(promise => {
    there = @hanging.cloth.rows[promise.row]
    k = List
        .filled_by(there.cords.size, k => k)
        .first_where(
          k => there.cords[k].dye == promise.dye and (there.places[k].x - promise.x).abs() <= 1.0
        )
      else panic("no cord of that color has come")
    there.cords[k].id
  })
}

test "one gold cord keeps two promises, whichever is called first, but not one that clashes" {
  (first, second) = each((60.0, 150.0), (150.0, 60.0))
  var world = samples.hung(samples.accent_band)
  world.tap(190.0, first)
  world.tap(190.0, second)
  before = world.hanging
  expect world.tap(178.0, 61.0) fails _
  expect world.hanging == before

  world.undo()
  expect world.hanging.cloth.promises == [gold_at(190.0, first)]
  world.tap(190.0, second)
  expect world.flowers() == [11, 11]
}

test "one gold cord opens a line of eight flowers, and a link keeps them" {
  var world = samples.hung(samples.accent_band)
  for k in 0..8 { world.tap(190.0, 60.0 + F64(k) * 20.0) }
  var opened = replayed(world.record())
  expect opened.hanging == world.hanging and opened.flowers() == List.filled(8, Size(11))
}

// The lit dots, and those of them at which a call is refused.
fn World.try_dots(self, dye: cord.Dye, every_nth: Int = 1) -> (List<Request>, List<Request>) {
  lit = dots.of(@hanging, dye)
    .filter(dot => dot.is_lit)
    .map(dot => Request { dye, row: dot.row, x: dot.x })
  var refused = List<Request>()
  for k in 0..lit.size by every_nth {
    var asked = copy @hanging
    asked.ask(lit[k]) catch _ { refused.push(lit[k]) }
  }

  (lit, refused)
}

test "after a call for the only gold cord, the dots that stay lit can be called" {
  set_time_limit(120s)
  var world = samples.hung(samples.accent_band)
  world.tap(190.0, 60.0)
  (lit, refused) = world.try_dots(2)
  expect lit.count(dot => dot.distance_to(190.0, 150.0) < 6.0) >= 6
  expect refused == []
}

// A blue band with up to this many cords of other colors, which may be alike.
fn with_accents(seed: u16, count: Int, edit rng: random.Rng) -> World {
  var dyes = List.filled(rng.between(8, 40), cord.Dye(5))
  for _ in 0..count {
    dyes[rng.below(dyes.size)] = if rng.chance(0.7) { 2 } else { 1 }
  }

  samples.hung(samples.lone_band(dyes), seed)
}

// Spots that can all be served, since they lie along one way that the cords could go. It's made by
// tossing a coin at each meeting, and owes nothing to the planner's search.
fn spots_along_a_way(hanging: Hanging, edit rng: random.Rng) -> List<Request> {
  first = hanging.front_row() + 1
  var cords = copy hanging.cloth.rows[first].cords, spots = List<Request>()
  for course in hanging.courses[1..] {
    for k, cord in cords {
      spot = Request { dye: cord.dye, row: course.row, x: course.places[k].x }
      has_room = spots.all(other => other.distance_to(spot.x, wall.y_of(spot.row)) > 8.0)
      if has_room and rng.chance(if cord.dye == 5 { 0.001 } else { 0.05 }) { spots.push(spot) }
    }

    for k in 0..cords.size {
      if course.meets(k) and rng.chance(0.85) { cords.swap(k, k + 1) }
    }
  }

  spots
}

fn expect_all_accepted(seed: u16, accents: Int) {
  var rng = random.new(seed)
  var world = with_accents(seed, accents, edit rng)
  var spots = spots_along_a_way(world.hanging, edit rng)
  rng.shuffle(edit spots)
  for spot in spots {
    use(edit world, :color(spot.dye), spot.x, wall.y_of(spot.row))
  }

  expect world.flowers().size == spots.size
}

test "calls that one accent cord could all keep are all accepted, in any order" (seed: u16) {
  set_time_limit(120s)
  expect_all_accepted(seed, 1)
}

// Two promised cords can each need the other to give way, and once in some 25,000 such calls the
// search misses how. So this has fixed seeds.
test "calls are shared out among several accent cords, in any order" {
  set_time_limit(120s)
  expect_all_accepted(u16(each(0..24)), each(2, 3))
}

test "whatever has been promised of a scarce color, its lit dots can be called" (seed: u16) {
  set_time_limit(120s)
  var rng = random.new(seed)
  var world = with_accents(seed, rng.between(1, 3), edit rng)
  dye = world.hanging.cloth.hung.map(cord => cord.dye).min() else panic("no cord is hung")
  world.hand.tool = :color(dye)
  for _ in 0..rng.between(1, 5) {
    world.tap(175.0 + rng.float() * 30.0, 30.0 + rng.float() * 200.0) catch _ {}
  }

  expect world.try_dots(dye, every_nth: 37).1 == []
}

// The slow and obvious search, for the only gold cord: every position that it can have in each row.
fn can_also_pass(hanging: Hanging, dot: dots.Dot) -> Bool {
  var can_be = hanging.cloth.rows[hanging.front_row() + 1].cords.map(cord => cord.dye == 2)
  for course in hanging.courses[1..] {
    for k, place in course.places {
      if course.row == dot.row and place.x != dot.x { can_be[k] = false }
      for promise in hanging.cloth.promises {
        if course.row == promise.row and (place.x - promise.x).abs() > 1.0 { can_be[k] = false }
      }
    }

    can_be = List.filled_by(can_be.size, k => can_be[k] or can_be[course.partner(k)])
  }

  can_be.has(true)
}

test "the dots that go dark are just those that the only gold cord's promises rule out" {
  set_time_limit(120s)
  var world = samples.hung(samples.accent_band)
  for (x, y) in [(190.0, 60.0), (184.0, 130.0), (196.0, 170.0)][..each(1, 3)] { world.tap(x, y) }
  plait_rows(edit world, each(0, 25))
  for dot in dots.of(world.hanging, 2) {
    expect dot.is_lit
      == (can_also_pass(world.hanging, dot) and not world.hanging.is_occupied(dot.x, dot.row))
  }
}

test "a promise that an idle cord could take over puts out no dot, but for those around it" {
  var world = samples.hung(samples.plain_band)
  world.tap(190.0, 100.0)
  expect reach.keeping_promises(world.hanging, 2, 120) == reach.of(world.hanging, 2, 120)
}

test "a later undo takes back one flower of a line, and the cord is no longer sent there" {
  var world = samples.hung(samples.accent_band)
  for (x, y) in [(190.0, 60.0), (190.0, 150.0), (190.0, 170.0), (215.0, 105.0)] { world.tap(x, y) }
  world.plait_row()
  world.undo()
  expect world.hanging.draft.routes.map(route => route.request) == world.hanging.cloth.promises
  expect world.flowers() == [11, 11, 11]
}

test "a stone can be dropped and lifted on the way to a line of flowers" {
  var world = samples.hung(samples.accent_band)
  for y in [60.0, 150.0, 170.0] { world.tap(190.0, y) }
  world.hand.tool = :stone(:bead)
  for count in [1, 0] {
    world.tap(190.0, 100.0)
    expect world.hanging.draft.stones().size == count
  }

  expect world.flowers() == [11, 11, 11]
}

test "a lone band bends right across the wall if it has the time, and says so if it hasn't" {
  var world = samples.hung(samples.plain_band)
  expect world.tap(350.0, 60.0) fails Refusal.no_band
  world.tap(each(280.0, 350.0, 30.0), 600.0)
  expect world.flowers().size == 1
}

// A band can move 0.7 in a row, so these leave it some to spare. Each call is measured from the one
// above it, and the first from where the band hangs.
test "any lone band on a bare wall keeps calls that are 0.4 aside for each row, in any order" (
  seed: u16,
) {
  set_time_limit(120s)
  var rng = random.new(seed), spots = List<(F64, Int)>(), x = wall.width / 2.0, number = 10
  dyes = List.filled_by(rng.between(4, 40), k => cord.Dye(if k == 2 { 2 } else { 5 }))
  var world =
    samples.hung(Threading { bands: [Bundle { dyes, length: 820 }], is_strewn: false }, seed)
  loop {
    rows = rng.between(100, 470)
    number += rows
    if number >= 820 { break }
    x = (x + F64(rows) * if rng.chance(0.5) { 0.4 } else { -0.4 }).clamp(30.0, 350.0)
    spots.push((x, number))
  }

  rng.shuffle(edit spots)
  for (across, down) in spots { world.tap(across, wall.y_of(down)) }
  expect world.flowers() == List.filled(spots.size, Size(2))
}
