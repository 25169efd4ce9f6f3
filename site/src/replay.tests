import random
import ./hand { Tool }
import ./origin { Origin }
import ./samples

pub fn replayed(wanted: Record) -> World {
  var replay = Replay(wanted)
  loop {
    if replay.advance() is some(world) { return world }
  }
}

fn run(edit world: World, seconds: Int) {
  for _ in 0..seconds * 4 { world.step(0.23) }
}

// Taps near a cord or a stone that's ahead, with any tool.
pub fn tap_at_random(edit world: World, edit rng: random.Rng) {
  number = world.hanging.front_row() + rng.between(0, 130)
  var x = (rng.choice(world.hanging.cloth.rows[number].places)?.x else 190.0) + rng.float()
  var y = wall.y_of(number) + rng.float()
  if rng.chance(0.2) and rng.choice(world.hanging.draft.stones) is some(stone) {
    (x, y) = (stone.x, stone.y)
  }

  world.hand.tool = match rng.below(4) {
    0 => :stone(:pebble)
    1 => :stone(:bead)
    else => :color(rng.below(6))
  }

  world.tap(x, y) catch _ {}
}

pub fn world_at_random(seed: u16, edit rng: random.Rng) -> World {
  match seed % 3 {
    0 => World(seed)
    1 => World.at(Origin { seed, palette: 1, cords: :later_lot }, Hand(7))
    else =>
      World.at(Origin { seed, palette: 3, cords: :threaded(samples.at_random(edit rng)) }, Hand(2))
  }
}

test "a record opens the same hanging, which then goes on in the same way" (seed: u16) {
  set_time_limit(120s)
  var rng = random.new(seed)
  var world = world_at_random(seed, edit rng)
  if world.is_waiting { world.toggle(:paused) }
  for _ in 0..rng.below(16) {
    tap_at_random(edit world, edit rng)
    run(edit world, [0, 0, 1, 5, 25][rng.below(5)])
    if world.has_run_out() { break }
  }

  var opened = replayed(world.record())
  expect opened.hanging == world.hanging and opened.front() == world.front()
  expect opened.palette() == world.palette() and opened.hand == world.hand
  expect opened.is_worked_on and opened.is_waiting == (world.phase == :plaiting)
  if not opened.is_waiting { return }

  opened.toggle(:paused)
  var same_rng = copy rng
  run(edit world, 20)
  run(edit opened, 20)
  if world.has_run_out() { return }
  tap_at_random(edit world, edit rng)
  tap_at_random(edit opened, edit same_rng)
  expect opened.hanging == world.hanging and opened.record() == world.record()
}

test "a refused tap, which holds the maker back, does so again" {
  var world = World(1), untouched = World(1)
  for _ in 0..3 { expect world.tap(100.0, 20.0) fails _ }
  run(edit world, 30)
  run(edit untouched, 30)
  expect world.taps.size == 1 and world.hanging != untouched.hanging
  expect not world.hanging.cloth.promises.is_empty()
  expect replayed(world.record()).hanging == world.hanging
}

test "a finished hanging opens finished, with the stones that were dropped afterward" {
  var world = World.at(Origin { seed: 70, palette: 0, cords: :threaded(samples.two_bands) }, Hand())
  world.toggle(:hurried)
  run(edit world, 20)
  world.hand.tool = :stone(:bead)
  world.tap(100.0, 430.0)
  opened = replayed(world.record())
  expect opened.hanging == world.hanging and opened.phase is :admiring(_) and opened.fade() == 0.0
}

fn with_a_request() -> Record {
  var world = World(70)
  world.tap(20.0, 175.0)
  run(edit world, 2)
  world.record()
}

fn tapped(row: Size, tool: Tool, x: F64, y: F64) -> Record {
  good = with_a_request()
  Record { ..good, taps: good.taps + [Tap { row, used: (tool, x, y) }] }
}

test "a record that nobody could have made is refused" {
  set_time_limit(120s)
  good = with_a_request()
  expect replayed(good) succeeds
  for bad in [
    Record { ..good, row: 1_000_000_000 },
    Record { ..good, row: 69 },
    Record { ..good, progress: 1.0 },
    Record { ..good, progress: F64.nan() },
    Record { ..good, taps: good.taps + [Tap { row: 70, used: none }] },

    // These are out of order, after the record's row, refused, and where no window reaches.
    tapped(69, :stone(:bead), 190.0, 1150.0),
    tapped(90, :stone(:bead), 190.0, 1150.0),
    tapped(70, :color(2), 20.0, 175.0),
    tapped(70, :color(2), F64.nan(), 175.0),
    tapped(70, :stone(:bead), 190.0, 100_000.0),
    tapped(70, :stone(:pebble), 190.0, F64.infinity()),
  ] {
    expect replayed(bad) fails Flaw.impossible
  }
}

test "a record is refused if it has an undo with no tap left, or one that's too late" {
  good = with_a_request()
  undo = Tap { row: 70, used: none, is_undo: true }
  expect replayed(Record { ..good, taps: good.taps + [undo, undo] }) fails Flaw.impossible
  late = Record { ..good, taps: good.taps + [Tap { ..undo, row: 140 }], row: 140 }
  expect replayed(late) fails Flaw.impossible
}

test "a record is refused if it's plaited into another hanging than it was" {
  good = with_a_request()
  expect replayed(Record { ..good, taps: [] }) fails Flaw.differs
  expect replayed(tapped(70, :stone(:bead), 190.0, 1150.0)) fails Flaw.differs
  expect replayed(Record { ..good, fingerprint: good.fingerprint ^ 1 }) fails Flaw.differs
}

test "a forged tap never panics" (later: u8, tool: Tool, x: F64, y: F64) {
  set_time_limit(120s)
  forged = Record { ..tapped(70 + Int(later), tool, x, y), row: 70 + Int(later), fingerprint: 0 }
  expect replayed(forged) fails _
}
