// Tests taps that are below the plan, where it has to be run on past the strewn stones.
import ../playing { bead, gold, plaited, replayed, use }
import ../samples
import ../world { World }

test "a tap below a strewn bead that has no way past takes that away, and an undo brings it back" {
  (tool, x, y) = each((gold, 230.0, 750.0), (bead, 190.0, 1060.0))
  var world = World(1597)
  before = world.hanging
  use(edit world, tool, x, y)
  [gone] = before.draft.stones().filter(stone => not world.hanging.draft.stones().has(stone))
    else panic("just one stone should have gone")
  expect gone.kind == :bead and (gone.x.round(), gone.y.round()) == (104.0, 651.0)
  expect replayed(world.record()).hanging == world.hanging
  world.undo()
  expect world.hanging == before
}

test "a bead can be dropped below six wide bands, whatever was strewn in their way" {
  var world = samples.hung(samples.even(6, 40, 820), each(446, 623))
  expect use(edit world, bead, 190.0, 1060.0) succeeds
}

// Calls for a color, or drops a bead, and returns whether that was accepted.
fn Hanging.takes(edit self, dye: Dye?, x: F64, number: Int) -> Bool {
  {
    match dye {
      some(called) => @ask(Request { dye: called, row: number, x })
      none => @drop(Stone { kind: :bead, x, y: wall.y_of(number), radius: 4.0 })
    }
  } catch _ {
    return false
  }

  true
}

test "a stone that will go by itself refuses no tap below it, and no other stone goes" (seed: u16) {
  set_time_limit(120s)
  var rng = random.new(seed)
  var without = Hanging.threaded(seed, samples.even(rng.between(2, 6), 24, 820))
  var hanging = copy without
  boulder = Stone { kind: :pebble, x: 190.0, y: 390.0 + rng.float() * 50.0, radius: 185.0 }
  hanging.draft.add_stone(boulder)
  (dye, x, number) = (
    if rng.chance(0.5) { some(Dye(rng.below(6))) } else { none },
    100.0 + rng.float() * 180.0,
    rng.between(510, 560),
  )
  before = hanging
  is_taken = hanging.takes(dye, x, number)
  expect is_taken == without.takes(dye, x, number)
  expect if is_taken { hanging.draft.stones() == without.draft.stones() } else { hanging == before }
}

test "a stone that would stay is never taken away to make room for a tap" {
  set_time_limit(120s)
  var hanging = plaited(Hanging(1597), to: 70), rng = random.new(1), taken = 0
  lasting = plaited(Hanging(1597)).draft.stones()
  var without = copy hanging
  without.lift(stone_at(hanging, 104.0, 651.0))
  for _ in 0..40 {
    var changed = copy hanging, twin = copy without
    dropped = Stone.random(edit rng, :pebble, rng.float() * wall.width, 700.0 + rng.float() * 200.0)
    twin.drop(dropped) catch _ {
      expect changed.drop(dropped) fails _
      continue
    }

    changed.drop(dropped)
    expect lasting.all(stone => changed.draft.stones().has(stone))
    taken += 1
  }

  expect taken >= 10
}
