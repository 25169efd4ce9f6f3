import random
import ./playing { bead, run, use }
import ./samples
import ./threading

fn World.run_to_end(edit self) {
  while @phase == :plaiting { @step(0.2) }
}

test "it plaits five rows a second" {
  var world = World(1)
  run(edit world, 10)
  expect world.hanging.front_row() == 120 and world.front() == 150.0
}

test "a finished hanging is shown whole, and then fades into one with other colors" {
  var world = World(1)
  world.run_to_end()
  expect world.hanging.is_finished()
  run(edit world, 10)
  expect world.camera.spot_under(0.0, 0.0).1 < -8.0
    and world.camera.spot_under(0.0, 600.0).1 > 1075.0
  expect world.fade() == 0.0
  run(edit world, 6)
  expect world.fade() > 0.9
  run(edit world, 2)
  expect world.palette().name == "Orchard" and world.fade() == 0.0
  expect world.hanging.front().cords.size == 216
    and world.hanging.cloth.hung != Hanging(1).cloth.hung
}

test "a finished hanging stays while someone is looking it over" {
  var world = World(1)
  world.run_to_end()
  world.pan(Motion { x: 0.0, y: 0.0, dy: 5.0 })
  run(edit world, 60)
  expect world.number == 0 and world.fade() == 0.0
}

test "a finished hanging stays unfaded while it's paused, and then gives way to the next seed" {
  var world = World(70)
  world.run_to_end()
  world.toggle(:paused)
  run(edit world, 60)
  expect world.number == 0 and world.fade() == 0.0
  world.toggle(:paused)
  run(edit world, 18)
  expect world.origin.seed == 71 and world.palette().name == "Orchard"
}

fn World.shows_it_all(self) -> Bool {
  @camera.spot_under(0.0, 0.0).1 < -8.0 and @camera.spot_under(0.0, 600.0).1 > 1075.0
}

test "after a request, a drop or a lift, the camera stands back and the hanging stays" {
  set_time_limit(120s)
  var world = World(1)
  (tool, x, y) = each(
    (hand.Tool.color(4), 252.0, 107.5),
    (hand.Tool.stone(:pebble), 125.0, 215.0),
    (hand.Tool.stone(:bead), 113.0, 185.0),
  )
  use(edit world, tool, x, y)
  world.run_to_end()
  for _ in 0..60 {
    run(edit world, 1)
    expect world.number == 0 and world.fade() == 0.0
  }

  expect world.shows_it_all()
}

test "a stone that's dropped while a finished hanging is fading brings it back for good" {
  var world = World(1)
  world.run_to_end()
  while world.fade() < 0.5 { world.step(0.2) }
  use(edit world, bead, 190.0, 1150.0)
  expect world.fade() == 0.0
  run(edit world, 60)
  expect world.number == 0 and world.fade() == 0.0 and world.shows_it_all()
}

test "a refused tap and the maker's flowers don't keep a hanging" {
  var world = World(70)
  expect world.tap(100.0, 20.0) fails Refusal.plaited
  run(edit world, 160)
  expect world.number == 0 and not world.hanging.cloth.promises.is_empty()
  run(edit world, 15)
  expect world.number == 1
}

test "left alone, the maker fills a hanging with flowers of several colors" {
  var world = World(each(1, 2))
  world.run_to_end()
  promises = world.hanging.cloth.promises
  expect 12 <= promises.size <= 22 and Set.of(promises.map(request => request.dye)).size >= 4
}

test "the maker stands aside while a person plays" {
  var world = World(1)
  for _ in 0..4 {
    expect world.tap(100.0, 0.0) fails _
    run(edit world, 12)
  }

  expect world.hanging.cloth.promises.is_empty()
}

test "a seed gives the same hanging at any pace and frame rate" {
  var steady = World(3), hurried = World(3)
  hurried.pace = :hurried
  run(edit steady, 40)
  for _ in 0..40 { hurried.step(0.25) }
  expect steady.hanging == hurried.hanging and not steady.hanging.cloth.promises.is_empty()
}

test "taps anywhere, even off the wall, never stop a hanging from being finished" {
  set_time_limit(120s)
  seed = each(0..3)
  var world = World(u16(seed)), rng = random.new(seed)
  while world.phase == :plaiting {
    world.hand.tool = if rng.chance(0.6) { :color(rng.below(6)) } else { :stone(:pebble) }
    world.tap(rng.float() * 500.0 - 60.0, world.front() + rng.float() * 260.0 - 30.0) catch _ {}
    run(edit world, 2)
  }

  expect world.hanging.is_finished() and world.hanging.draft.requests().is_empty()
  expect world.hanging.cloth.promises.size >= 5
}

test "a pebble that's dropped far ahead is still there after another is dropped above it" {
  var world = World(2)
  world.hand.tool = :stone(:pebble)
  world.tap(120.0, 355.0)
  world.tap(135.0, 250.0) catch _ {}
  run(edit world, 50)
  expect world.front() > 380.0
  expect world.hanging.draft.stones().any(stone => stone.x == 120.0 and stone.y == 355.0)
}

// A number that changes if any cord of any row has another place or crossing, or a stone has moved.
fn fingerprint(hanging: Hanging) -> Int {
  var numbers = hanging.draft.stones().flat_map(stone => [stone.x, stone.y, stone.radius].list())
  for row in hanging.cloth.rows[..hanging.cloth.plaited] {
    for k, cord in row.cords {
      numbers.extend([F64(cord.id), row.places[k].x, F64(row.exit(k))])
    }
  }

  var sum = 0
  for number in numbers {
    sum = (sum * 31 + (number * 100.0).round().to_int_clamped(-999_999, 999_999)) % 1_000_000_007
  }

  sum
}

// The figures were recorded from the program, and should only change if the plaiting is meant to.
test "a seed and the same taps at the same rows plait the hanging that they always have" {
  set_time_limit(120s)
  (seed, accepted, recorded) = each((1, 25, 173_550_279), (70, 29, 853_696_503))
  var world = World(u16(seed)), rng = random.new(seed), count = 0
  while world.phase == :plaiting {
    world.hand.tool = if rng.chance(0.7) { :color(rng.below(6)) } else { :stone(:bead) }
    count += 1
    world.tap(rng.float() * 380.0, world.front() + rng.float() * 140.0) catch _ { count -= 1 }

    // The long waits give the maker her turns.
    run(edit world, if rng.chance(0.1) { 20 } else { 2 })
  }

  expect (count, fingerprint(world.hanging)) == (accepted, recorded)
}

test "a threaded hanging waits near the bar, is left alone by the maker, and stays" {
  var world = samples.hung(samples.even(9, 24, 300), palette: 2)
  run(edit world, 10)
  expect world.is_worked_on and world.is_waiting and world.hanging.front_row() == 10
  world.toggle(:paused)
  expect not world.is_waiting
  world.run_to_end()
  run(edit world, 300)
  expect world.number == 0 and world.fade() == 0.0 and world.palette().name == "Harbor"
  expect world.hanging.cloth.promises.is_empty()
}

test "after a threaded hanging, the next is drawn by lot in the next palette" {
  var world = samples.hung(samples.two_bands, palette: 2)
  world.hang_another()
  expect world.hanging.cloth.hung == Hanging(71).cloth.hung and world.palette().name == "Dusk"
  expect world.pace == :steady and not world.is_waiting and not world.is_worked_on
}

test "threading swaps a color that was left out for the tray's first that wasn't, and no other tool" {
  band = threading.Bundle { dyes: [5, 5, 3, 4], length: 200 }
  cords = threading.Threading { bands: [band], is_strewn: false }
  (held, chosen) = each(
    (hand.Tool.color(2), hand.Tool.color(3)),
    (hand.Tool.color(5), hand.Tool.color(5)),
    (hand.Tool.stone(:bead), hand.Tool.stone(:bead)),
  )
  var holding = Hand()
  holding.tool = held
  expect samples.hung(cords, hand: holding).hand.tool == chosen
}
