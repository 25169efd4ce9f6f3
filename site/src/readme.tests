// Follows the example in README.md.
import test_tabs { wait }
import ./looking { wide }
import ./playing { bead, figures_at, gold, run, use }
import ./reading { held, said, tally }
import ./world { World }

test "the example runs as shown" with test_tabs {
  set_time_limit(4m)
  tab = wide.open(seed: 70)
  tab.press("k")
  wide.tap(tab, 20.0, 172.0)
  expect said(tab).is_empty() and held(tab).hanging.draft.rounds().size == 1
  tab.press("b")
  wide.tap(tab, 198.0, 158.0)
  [left, right] = figures_at(held(tab), 198.0, 158.0) else panic("the band doesn't divide")
  expect said(tab).is_empty() and left + right == 42
  tab.press("k")
  wait(15s)
  expect tally(tab).last() == "1 flower"
}

test "the example allows for pausing a few seconds late, and for clicks that aren't exact" {
  set_time_limit(120s)
  var world = World(70)
  run(edit world, each(0, 3))
  (across, down) = (each(-5.0, 5.0), each(-3.0, 3.0))
  use(edit world, gold, 17.0 + across, 172.0 + down)
  use(edit world, bead, 198.0 + across, 158.0 + down)
  [left, right] = figures_at(world, 198.0 + across, 158.0 + down) else panic("it doesn't divide")
  expect left + right == 42
  run(edit world, 15)
  expect world.hanging.cloth.promises.count(promise => promise.row <= world.hanging.front_row())
    == 1
}
