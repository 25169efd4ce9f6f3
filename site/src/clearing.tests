// Tests that a stone is no reason to refuse a tap, unless it's really in the way.
import ./hand { Tool }
import ./replay { replayed }
import ./samples
import ./world { World }

const gold = Tool.color(2)
const bead = Tool.stone(:bead)

fn World.use(edit self, tool: Tool, x: F64, y: F64) {
  @hand.tool = tool
  @tap(x, y)
}

test "a tap below a strewn bead that has no way past takes that away, and an undo brings it back" {
  (tool, x, y) = each((gold, 230.0, 750.0), (bead, 190.0, 1060.0))
  var world = World(1597)
  before = world.hanging
  world.use(tool, x, y)
  [gone] = before.draft.stones.filter(stone => not world.hanging.draft.stones.has(stone))
    else panic("just one stone should have gone")
  expect gone.kind == :bead and (gone.x.round(), gone.y.round()) == (104.0, 651.0)
  expect replayed(world.record()).hanging == world.hanging
  world.undo()
  expect world.hanging == before
}

test "a bead can be dropped below six wide bands, whatever was strewn in their way" {
  var world = samples.hung(samples.even(6, 40, 820), each(446, 623))
  expect world.use(bead, 190.0, 1060.0) succeeds
}
