// Plaits a record's hanging again, by the same acts, so it can hold nothing that a person couldn't
// have made. It goes a little at a time, since each tap has to be planned.
import ./hand { Hand }
import ./record { Entry, Record }
import ./wall
import ./world { World }

const rows_at_a_time = 20

// No window shows the wall farther down than this, and a plan that ran on to a stone there would
// take too long.
const deepest_tap = 5000.0

// Nobody could have made an `impossible` record. One that `differs` isn't plaited here as it was.
pub type Flaw = impossible | differs

pub type Replay { pub readonly wanted: Record, world: World }

pub fn Replay.new(wanted: Record) -> Replay {
  Replay { world: World.at(wanted.origin, Hand(wanted.first_stone)), wanted }
}

// How much has been done, from 0.0 to 1.0.
pub fn Replay.share_done(self) -> F64 {
  F64(@world.log.size + @world.hanging.front_row() / rows_at_a_time)
    / F64(@wanted.log.size + @wanted.row / rows_at_a_time + 1)
}

// Repeats one act, or plaits a few rows. Returns the world once it's whole, or fails with a Flaw.
pub fn Replay.advance(edit self) -> World? {
  claim if succeeds and result is some(opened) {
    opened.is_worked_on and opened.record() == @wanted
  }

  next = @wanted.log.get(@world.log.size)
  rows_left = (next?.row else @wanted.row) - @world.hanging.front_row()
  if rows_left < 0 { fail Flaw.impossible }
  for _ in 0..min(rows_left, rows_at_a_time) {
    if @world.has_run_out() { fail Flaw.impossible }
    @world.plait_row()
  }

  if rows_left > 0 { return none }
  @repeat(next else return @opened())
  none
}

fn Replay.repeat(edit self, entry: Entry) {
  match entry.act() {
    :accepted_tap(tool, x, y) => {
      is_in_view = -wall.width <= x <= 2.0 * wall.width and 0.0 <= y <= deepest_tap
      if not is_in_view { fail Flaw.impossible }
      @world.hand.tool = tool
      @world.tap(x, y) catch _ { fail Flaw.impossible }
    }
    :refused_tap => {
      if @world.log.last()?.row == entry.row { fail Flaw.impossible }
      @world.note_refusal()
    }
    :undo => {
      if not @world.can_undo() { fail Flaw.impossible }
      @world.undo() catch _ { fail Flaw.impossible }
    }
  }
}

fn Replay.opened(self) -> World {
  if not (0.0 <= @wanted.progress < 1.0) { fail Flaw.impossible }
  var opened = @world
  opened.hand.tool = @wanted.tool
  opened.reopen(@wanted.progress)
  if opened.record() != @wanted { fail Flaw.differs }
  opened
}
