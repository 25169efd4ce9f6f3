import ./link
import ./playing { bead, plait_rows, replayed, use }
import ./replay { Flaw }
import ./samples
import ./world { World }

// A bead is dropped, and undone a row later. Then a tap is refused in that row, and two in the
// next.
fn with_every_act() -> World {
  var world = samples.hung(samples.two_bands)
  use(edit world, bead, 190.0, 100.0)
  world.plait_row()
  world.undo()
  for rows in [0, 1, 0] {
    plait_rows(edit world, rows)
    expect world.tap(190.0, 5.0) fails _
  }

  world
}

test "accepted taps, undos and refused taps are logged, but no refused tap in a row that has an act" {
  expect with_every_act().log.map(entry => (entry.row, entry.act()))
    == [(10, :accepted_tap(bead, 190.0, 100.0)), (11, :undo), (12, :refused_tap)]
}

// The text was recorded from the program. If it changes, so has the layout of every link.
test "each act is written into a link as it always has been" {
  expect link.write(with_every_act().record())
    == "CRm4n4fEFEkzMEN1WbJfToX3_gCjA8gEiDd1WWPB45DAp87iAAAAAADAZ0DiAAAAAAAAWUAACuABC-AADINMFtKQ6e"
      + "wAwQA_gtNVEL-iAjMrxbVMAQECAgMDAwMCAgEBGSwBSAUFBAQEBAUFGMgAGEYMweOQwKfO4gAAAAAAAAAAG4tbTRs"
}

test "a forged entry that's both a tap and an undo doesn't open" {
  var forged = with_every_act().record()
  expect replayed(forged) succeeds
  forged.log[1].used = (bead, 190.0, 100.0)
  expect replayed(forged) fails Flaw.differs
}
