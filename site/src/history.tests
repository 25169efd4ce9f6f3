import random
import ./cloth { Request }
import ./hanging { Refusal }
import ./link
import ./playing { bead, figures_at, gold, opened, plait_rows, replayed, tap_at_random, use }
import ./samples
import ./stones { Stone }
import ./world { World }

fn World.is_same_as(self, other: World) -> Bool {
  @hanging == other.hanging and @moves == other.moves and @record() == other.record()
}

test "a bead that's undone takes its figures with it, and gives another's back" {
  var world = World(70)
  expect figures_at(world, 190.0, 209.0) == [17, 25]
  use(edit world, bead, 190.0, 160.0)
  expect figures_at(world, 190.0, 160.0) == [5, 37] and figures_at(world, 190.0, 209.0) == [12, 30]
  plait_rows(edit world, each(0, 5))
  world.undo()
  expect figures_at(world, 190.0, 160.0) == [] and figures_at(world, 190.0, 209.0) == [17, 25]
  expect world.hanging.draft.stones() == World(70).hanging.draft.stones()
}

test "the very same pebble comes back, with its figures, and the hand and the pace don't change" {
  var world = World(70)
  strewn = world.hanging.draft.stones()
  use(edit world, bead, 100.0, 172.0)
  plait_rows(edit world, each(0, 5))
  world.hand.tool = :color(0)
  world.toggle(:hurried)
  held = world.hand
  world.undo()
  expect world.hanging.draft.stones().sorted_by(stone => stone.y)
    == strewn.sorted_by(stone => stone.y)
  expect figures_at(world, 100.0, 172.0) == [24, 40]
  expect world.hand == held and world.pace == :hurried and world.is_worked_on
}

test "taps are undone newest first, past a refused one, until the plan is as it began" {
  var world = World(70), stages = List<Hanging>()
  for (tool, x, y) in [(gold, 20.0, 175.0), (bead, 150.0, 170.0), (bead, 100.0, 172.0)] {
    stages.push(world.hanging)
    use(edit world, tool, x, y)
  }

  expect world.tap(100.0, 20.0) fails Refusal.plaited
  for stage in reverse stages {
    world.undo()
    expect world.hanging == stage
  }

  expect not world.can_undo() and world.hanging == World(70).hanging
}

test "a tap that it's too late for is never skipped, and its refusal changes nothing" {
  var world = World(70)
  use(edit world, bead, 190.0, 235.0)
  use(edit world, gold, 20.0, 175.0)
  plait_rows(edit world, 75)
  before = world
  for _ in 0..2 { expect world.undo() fails Refusal.plaited }
  expect world.is_same_as(before)
}

test "the maker's call stays when an earlier one of mine is undone" {
  var world = World(70)
  use(edit world, gold, 20.0, 300.0)
  while world.hanging.cloth.promises.size < 2 { world.plait_row() }
  hers = world.hanging.cloth.promises[1]
  world.undo()
  expect world.hanging.cloth.promises == [hers] and not world.can_undo()
}

test "a bead that the cords go by comes back until the plaiting reaches its top" {
  var world = samples.hung(samples.accent_band)
  use(edit world, bead, 30.0, 30.0)
  dropped = world.hanging.draft.stones()
  use(edit world, bead, 30.0, 30.0)
  plait_rows(edit world, 10)
  expect world.hanging.front_row() == 20 and world.hanging.draft.stones().is_empty()
  var in_time = copy world
  in_time.undo()
  expect dropped.size == 1 and in_time.hanging.draft.stones() == dropped
  world.plait_row()
  expect world.undo() fails Refusal.plaited
}

test "a strewn bead that a call took away stays away if the call is undone in a later row" {
  var world = World(1597)
  expect world.hanging.draft.stones().size == 99
  use(edit world, gold, 230.0, 750.0)
  plait_rows(edit world, 5)
  world.undo()
  left = world.hanging.draft.stones()
  expect world.hanging.front_row() == 75 and world.hanging.cloth.promises.is_empty()
  expect left.size == 98 and left.all(stone => stone.distance_to(104.0, 651.0) > 0.0)
  expect opened(link.write(world.record())).is_same_as(world)
}

test "a pebble stays away once the maker has called a color to where it lay" {
  var world = World(1)
  strewn = world.hanging.draft.stones()
  use(edit world, :stone(:pebble), 277.0, 249.0)
  [pebble] = less(strewn, world.hanging.draft.stones()) else panic("not just one was picked up")
  plait_rows(edit world, 70)
  var in_time = copy world
  in_time.undo()
  expect in_time.hanging.front_row() == 140 and in_time.hanging.draft.stones().has(pebble)

  plait_rows(edit world, 9)
  expect world.hanging.cloth.promises.is_empty()
  world.plait_row()
  [hers] = world.hanging.cloth.promises else panic("she hasn't called in row 150")
  expect hers.dye == 1 and hers.distance_to(274.0, 275.0) < 1.0
  plait_rows(edit world, 10)
  expect world.undo() fails Refusal.promised
}

test "the next hanging has nothing to undo" {
  var world = World(70)
  use(edit world, gold, 20.0, 175.0)
  world.hang_another()
  expect not world.can_undo()
}

// What an accepted tap was seen to do, from the whole hanging before and after it.
data Seen { before: Hanging, after: Hanging }

fn less<T: Equal + Copy>(items: [T], others: [T]) -> List<T> {
  items.filter(item => not others.has(item))
}

fn Seen.called(self) -> List<Request> { less(@after.cloth.promises, @before.cloth.promises) }
fn Seen.dropped(self) -> List<Stone> { less(@after.draft.stones(), @before.draft.stones()) }
fn Seen.gone(self) -> List<Stone> { less(@before.draft.stones(), @after.draft.stones()) }

// A stone that went with a call or a drop would have gone anyway, and only returns in that row.
fn Seen.lifted(self) -> List<Stone> {
  if @called().is_empty() and @dropped().is_empty() { @gone() } else { [] }
}

fn Seen.is_reached(self, row: Int) -> Bool {
  @called().any(request => request.row <= row)
    or (@dropped() + @lifted()).any(stone => stone.y - stone.radius <= F64(row) * 1.25)
}

// Undoes a tap, and returns whether that was accepted.
fn expect_undo(edit world: World, newest: Seen) -> Bool {
  was = world
  row = was.hanging.front_row()
  world.undo() catch refusal {
    expect world.is_same_as(was) and row > newest.before.front_row()
    expect (refusal == :plaited) == newest.is_reached(row)
    expect refusal == :plaited or newest.called().is_empty()
    return false
  }

  expect not newest.is_reached(row) and world.hand == was.hand
  expect row > newest.before.front_row() or world.hanging == newest.before
  expect world.hanging.cloth.rows[..=row] == was.hanging.cloth.rows[..=row]
  expect world.hanging.cloth.promises == less(was.hanging.cloth.promises, newest.called())
  expect less(was.hanging.draft.stones(), world.hanging.draft.stones()) == newest.dropped()
  expect less(world.hanging.draft.stones(), was.hanging.draft.stones())
    == if row > newest.before.front_row() { newest.lifted() } else { newest.gone() }
  true
}

test "any taps, rows and undos agree with a plain stack of whole hangings, and reopen" (seed: u16) {
  set_time_limit(120s)
  var rng = random.new(seed), stack = List<Seen>()
  var world = samples.world_at_random(seed, edit rng)
  for _ in 0..24 {
    expect world.can_undo() == not stack.is_empty()
    match rng.below(10) {
      0..=4 => {
        before = world.hanging
        tap_at_random(edit world, edit rng)
        if world.hanging != before { stack.push(Seen { before, after: world.hanging }) }
      }
      5..=7 => if expect_undo(edit world, stack.last() else continue) { _ = stack.pop() }
      else => plait_rows(edit world, [1, 1, 5, 30, 100][rng.below(5)])
    }
  }

  opened = replayed(world.record())
  expect opened.is_same_as(world)
}
