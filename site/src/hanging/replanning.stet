// How the plan changes for a tap or an undo.
part of hanging

// Takes a new plan, whose steps it carries on at least as far as the old one's went.
fn Hanging.adopt(edit self, take wanted: Draft, take steps: List<Step>, request: Request?) {
  claim if fails { identical(self, old self) }
  claim @carries_on_from(old self) and @cloth.plaited == old @cloth.plaited
  claim succeeds or fails Refusal.promised or fails Refusal.no_room
  claim if succeeds {
    identical(@draft.stones(), wanted.stones()) and @cloth.rows.size >= @cloth.plaited + steps.size
  }

  claim every stone in old @draft.stones() {
    if (old self).plans_past(stone) { @plans_past(stone) }
  }

  claim if succeeds and request is some(asked) {
    @cloth.plaited <= asked.row < @cloth.rows.size
      and asked.met_at(@cloth.rows[asked.row]) is not none
      and identical(@cloth.promises, old @cloth.promises + [asked])
  } else {
    identical(@cloth.promises, old @cloth.promises)
  }

  // The plan is never cut short, or a stone that it had found a way past might be left with none.
  wanted.go_on(edit steps, max(@last_planned_row() - @front_row(), horizon))
  prove every stone in @draft.stones() {
    if @plans_past(stone) { stone.is_above(@cloth.plaited + steps.size) }
  } by {
    stones.stays_above(stone, @cloth.rows.size, @cloth.plaited + steps.size)
  }

  @lay_out(wanted, steps, request)
}

// Makes these steps the plan, and this their draft. The cloth has the last word on any plan, so it
// may fail with a Refusal, and then it changes nothing.
fn Hanging.lay_out(edit self, take wanted: Draft, steps: [Step], request: Request?) {
  var replanned = @cloth
  if not replanned.replan(steps.map(Step.design), request) { fail Refusal.promised }
  if not wanted.stones().all(stone => is_passed(stone, replanned)) { fail Refusal.no_room }

  @cloth = replanned
  @draft = wanted
  @courses.truncate(1)
  for step in steps { @courses.push(step.course) }
}

// The hanging with its plan run on through this row, just as plaiting would run it on. So the
// stones that it has lost would have gone anyway.
fn Hanging.planned_through(self, row: Int) -> Hanging {
  claim result.carries_on_from(self) and result.cloth.plaited == @cloth.plaited
  claim identical(result.cloth.promises, @cloth.promises) and result.keeps_stones_of(self)
  claim result.cloth.rows.size == max(@cloth.rows.size, row + 1)
  claim result.has_lost_only_blockers_of(self)

  var ahead = copy self
  while ahead.cloth.rows.size <= row {
    invariant ahead.has_lost_only_blockers_of(self)

    ahead.plan_a_row()
  }

  ahead
}

// No stone is new, and none has gone unless one of the rows that were added would run through it.
spec fn Hanging.has_lost_only_blockers_of(self, before: Hanging) -> Bool {
  (every stone in @draft.stones() {
    any was in before.draft.stones() { identical(was, stone) }
  })
    and every stone in before.draft.stones() {
      (any kept in @draft.stones() { identical(kept, stone) })
        or any r in before.cloth.rows.size..@cloth.rows.size {
          not stone.is_clear_of(@cloth.rows[r].places, r)
        }
    }
}

// These are the stones that are on the wall, less at most those that would have gone by this row.
pub spec fn Hanging.leaves(self, lying: [Stone], row: Int) -> Bool {
  identical(lying, @draft.stones()) or identical(lying, @planned_through(row).draft.stones())
}

// The same, with a stone that's been dropped as the last.
pub spec fn Hanging.leaves_and_gains(self, lying: [Stone], dropped: Stone) -> Bool {
  identical(lying, @draft.stones() + [dropped])
    or identical(lying, @planned_through(parting.last_row(dropped)).draft.stones() + [dropped])
}
