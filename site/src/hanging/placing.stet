// Dropping a stone, and picking one up.
part of hanging

// Puts a stone in the cords' way, or fails with a Refusal and changes nothing. Links rely on the
// order of what's tried:
//
// 1. The cords part for it.
// 2. It's laid aside, if the plan already goes by it.
// 3. If the plan doesn't reach that far yet, it's run on past the stone, which may take strewn ones
//    away, and then 1 and 2 are tried again.
pub fn Hanging.drop(edit self, stone: Stone) {
  claim if fails { identical(self, old self) }
  claim @carries_on_from(old self) and @cloth.plaited == old @cloth.plaited
  claim identical(@cloth.promises, old @cloth.promises)
  claim if succeeds { (old self).leaves_and_gains(@draft.stones(), stone) }
  claim @keeps_stones_of(old self)
  claim if succeeds and stone.is_sensible() { @has_settled(stone) }

  // Where no cord has to move, only another stone, a promise or the wall's edge can be in the way.
  claim if (old self).goes_by(stone) { succeeds == (old self).has_room_for(stone) }

  @place(stone) catch refusal {
    last = parting.last_row(stone)
    if refusal == :occupied or last < @cloth.rows.size { fail refusal }
    var ahead = @planned_through(last)
    ahead.place(stone)
    self = ahead
  }
}

// The first two tries of a drop, among all the stones that are on the wall.
fn Hanging.place(edit self, stone: Stone) {
  claim if fails { identical(self, old self) }
  claim @carries_on_from(old self) and @cloth.plaited == old @cloth.plaited
  claim identical(@cloth.promises, old @cloth.promises) and @keeps_stones_of(old self)
  claim if succeeds { identical(@draft.stones(), old @draft.stones() + [stone]) }
  claim if succeeds and stone.is_sensible() { @has_settled(stone) }
  claim if (old self).goes_by(stone) { succeeds == (old self).has_room_for(stone) }

  if not @has_room_for(stone) and @goes_by(stone) { fail Refusal.occupied }
  {
    @check_spot(stone)
    @part_for(stone, through: parting.last_row(stone))
  } catch refusal {
    @lay_aside(stone, otherwise: refusal)
  }

  proof parting.wake_ends_below(stone, @cloth.rows.size)
}

// Adds a stone and plans again, at least as far as the row `through`.
fn Hanging.part_for(edit self, stone: Stone, through: Int) {
  var wanted = @draft
  wanted.add_stone(stone)
  var steps = wanted.plan(@step(0), :sharing) catch Unmet(_) { fail Refusal.promised }
  wanted.go_on(edit steps, through - @front_row())
  @adopt(wanted, steps, none)
}

// Adds a stone that the cords couldn't part for, if the plan already goes by it, and leaves the
// plan as it is. Otherwise it fails with the reason why they couldn't.
fn Hanging.lay_aside(edit self, stone: Stone, otherwise: Refusal) {
  claim succeeds == (old self).goes_by(stone) and identical(@cloth, old @cloth)
  claim if succeeds { identical(@draft.stones(), old @draft.stones() + [stone]) }

  if not @goes_by(stone) { fail otherwise }
  @draft.add_stone(stone, is_aside: true)
}

// Fails with a Refusal if the cords couldn't be asked to part for a stone there. It's quick, and it
// settles the size of a pebble, so links rely on it.
pub fn Hanging.check_spot(self, stone: Stone) {
  if stone.y <= wall.y_of(@front_row()) { fail Refusal.plaited }
  if @is_close_to(stone) { fail Refusal.too_close }
  if not @has_room_for(stone) { fail Refusal.occupied }
}

// Whether the stone is wholly below the plaiting, and the plan already runs past it without a
// touch.
pub fn Hanging.goes_by(self, stone: Stone) -> Bool {
  not @has_reached(stone)
    and parting.last_row(stone) < @cloth.rows.size
    and is_passed(stone, @cloth)
}

// Whether the cords would have to hurry to part for the stone.
fn Hanging.is_close_to(self, stone: Stone) -> Bool {
  stone.y - wall.y_of(@front_row()) < parting.lead(stone) * 0.75
}

pub fn Hanging.has_reached(self, stone: Stone) -> Bool {
  stone.y - stone.radius <= wall.y_of(@front_row())
}

// Takes a stone away, or fails with a Refusal and changes nothing.
pub fn Hanging.lift(edit self, stone: Stone) {
  claim if fails { identical(self, old self) }
  claim @carries_on_from(old self) and @cloth.plaited == old @cloth.plaited
  claim identical(@cloth.promises, old @cloth.promises)
  claim if succeeds {
    identical(@draft.stones(), (old @draft.stones()).filter(other => other != stone))
  }

  claim every other in old @draft.stones() {
    if other != stone and (old self).plans_past(other) { @has_settled(other) }
  }

  claim fails Refusal.plaited == (old self).has_reached(stone)

  if @has_reached(stone) { fail Refusal.plaited }

  var wanted = @draft
  wanted.retain_stones(other => other != stone)
  steps = wanted.plan(@step(0), :sharing) catch Unmet(_) { fail Refusal.promised }
  @adopt(wanted, steps, none)
}
