import random
import ./hand { Tool }
import ./playing { bead, replayed, run, tap_at_random, use }
import ./samples

// Frames of this many seconds leave the plaiting partway through a row.
const uneven = 0.23

test "a record opens the same hanging, which then goes on in the same way" (seed: u16) {
  set_time_limit(120s)
  var rng = random.new(seed)
  var world = samples.world_at_random(seed, edit rng)
  if world.is_waiting { world.toggle(:paused) }
  for _ in 0..rng.below(16) {
    tap_at_random(edit world, edit rng)
    run(edit world, [0, 0, 1, 5, 25][rng.below(5)], frame: uneven)
    if world.has_run_out() { break }
  }

  var opened = replayed(world.record())
  expect opened.hanging == world.hanging and opened.front() == world.front()
  expect opened.palette() == world.palette() and opened.hand == world.hand
  expect opened.is_worked_on and opened.is_waiting == (world.phase == :plaiting)
  if not opened.is_waiting { return }

  opened.toggle(:paused)
  var same_rng = copy rng
  run(edit world, 20, frame: uneven)
  run(edit opened, 20, frame: uneven)
  if world.has_run_out() { return }
  tap_at_random(edit world, edit rng)
  tap_at_random(edit opened, edit same_rng)
  expect opened.hanging == world.hanging and opened.record() == world.record()
}

test "a refused tap, which holds the maker back, does so again" {
  var world = World(1), untouched = World(1)
  for _ in 0..3 { expect world.tap(100.0, 20.0) fails _ }
  run(edit world, 30, frame: uneven)
  run(edit untouched, 30, frame: uneven)
  expect world.log.size == 1 and world.hanging != untouched.hanging
  expect not world.hanging.cloth.promises.is_empty()
  expect replayed(world.record()).hanging == world.hanging
}

test "a finished hanging opens finished, with the stones that were dropped afterward" {
  var world = samples.hung(samples.two_bands)
  world.toggle(:hurried)
  run(edit world, 20, frame: uneven)
  use(edit world, bead, 100.0, 430.0)
  opened = replayed(world.record())
  expect opened.hanging == world.hanging and opened.phase is :admiring(_) and opened.fade() == 0.0
}

fn with_a_request() -> Record {
  var world = World(70)
  world.tap(20.0, 175.0)
  run(edit world, 2, frame: uneven)
  world.record()
}

fn tapped(row: Size, tool: Tool, x: F64, y: F64) -> Record {
  good = with_a_request()
  Record { ..good, log: good.log + [Entry(row, :accepted_tap(tool, x, y))] }
}

test "a record that nobody could have made is refused" {
  set_time_limit(120s)
  good = with_a_request()
  expect replayed(good) succeeds
  for bad in [
    Record { ..good, row: 1_000_000_000 },
    Record { ..good, row: 69 },
    Record { ..good, progress: 1.0 },
    Record { ..good, progress: F64.nan() },
    Record { ..good, log: good.log + [Entry(70, :refused_tap)] },

    // These are out of order, after the record's row, refused, and where no window reaches.
    tapped(69, :stone(:bead), 190.0, 1150.0),
    tapped(90, :stone(:bead), 190.0, 1150.0),
    tapped(70, :color(2), 20.0, 175.0),
    tapped(70, :color(2), F64.nan(), 175.0),
    tapped(70, :stone(:bead), 190.0, 100_000.0),
    tapped(70, :stone(:pebble), 190.0, F64.infinity()),
  ] {
    expect replayed(bad) fails Flaw.impossible
  }
}

test "a record is refused if it has an undo with no tap left, or one that's too late" {
  good = with_a_request()
  undo = Entry(70, :undo)
  expect replayed(Record { ..good, log: good.log + [undo, undo] }) fails Flaw.impossible
  late = Record { ..good, log: good.log + [Entry(140, :undo)], row: 140 }
  expect replayed(late) fails Flaw.impossible
}

test "a record is refused if it's plaited into another hanging than it was" {
  good = with_a_request()
  expect replayed(Record { ..good, log: [] }) fails Flaw.differs
  expect replayed(tapped(70, :stone(:bead), 190.0, 1150.0)) fails Flaw.differs
  expect replayed(Record { ..good, fingerprint: good.fingerprint ^ 1 }) fails Flaw.differs
}

test "a forged tap never panics" (later: u8, tool: Tool, x: F64, y: F64) {
  set_time_limit(120s)
  forged = Record { ..tapped(70 + Int(later), tool, x, y), row: 70 + Int(later), fingerprint: 0 }
  expect replayed(forged) fails _
}
