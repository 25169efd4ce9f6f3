// Tests that a stone is no reason to refuse a tap, unless it's really in the way.
import ./hanging { Refusal }
import ./playing { bead, gold, plait_rows, replayed, use }
import ./samples
import ./world { World }

test "a tap below a strewn bead that has no way past takes that away, and an undo brings it back" {
  (tool, x, y) = each((gold, 230.0, 750.0), (bead, 190.0, 1060.0))
  var world = World(1597)
  before = world.hanging
  use(edit world, tool, x, y)
  [gone] = before.draft.stones().filter(stone => not world.hanging.draft.stones().has(stone))
    else panic("just one stone should have gone")
  expect gone.kind == :bead and (gone.x.round(), gone.y.round()) == (104.0, 651.0)
  expect replayed(world.record()).hanging == world.hanging
  world.undo()
  expect world.hanging == before
}

test "a bead can be dropped below six wide bands, whatever was strewn in their way" {
  var world = samples.hung(samples.even(6, 40, 820), each(446, 623))
  expect use(edit world, bead, 190.0, 1060.0) succeeds
}

test "a bead can be dropped just below the plaiting, but only where no cord has to part" {
  var world = samples.hung(samples.accent_band)
  before = world.hanging
  expect use(edit world, bead, 190.0, 30.0) fails Refusal.too_close
  use(edit world, bead, 30.0, 30.0)
  expect world.hanging.draft.stones().size == 1 and world.hanging.cloth == before.cloth
  expect replayed(world.record()).hanging == world.hanging
  plait_rows(edit world, each(0, 3))
  world.undo()
  expect world.hanging.draft == before.draft
}

test "a call can't take cords through a bead that they didn't part for, until it's picked up" {
  var world = samples.hung(samples.accent_band)
  use(edit world, bead, 165.0, 30.0)
  expect use(edit world, gold, 150.0, 70.0) fails Refusal.no_room
  use(edit world, bead, 165.0, 30.0)
  expect world.hanging.draft.stones().is_empty() and use(edit world, gold, 150.0, 70.0) succeeds
}
