// Undoing a call or a lift once more rows have been plaited. A drop is undone by a lift.
part of hanging

// Takes back the promise at this position, or fails and changes nothing if its row is plaited.
pub fn Hanging.withdraw(edit self, position: Size) {
  require position < @cloth.promises.size
  spec before = old @cloth.promises
  claim fails == (before[position].row < old @cloth.plaited)
  claim if fails { identical(self, old self) }
  claim if succeeds {
    identical(@cloth.promises, before[..position] + before[position + 1..])
  }

  claim identical(@draft.stones(), old @draft.stones()) and @keeps_stones_of(old self)
  claim @is_plaited_as(old self)

  request = @cloth.promises[position]
  if request.row <= @front_row() { fail Refusal.plaited }
  @cloth.withdraw(position)
  @draft.withdraw(request)

  // If another promise now depends on the way that was made for this one, the rows are kept.
  var wanted = @draft.without_way_to(request)
  steps = wanted.plan(@step(0), wanted.search_needed) catch Unmet(_) { return }
  @adopt(wanted, steps, none) catch _ {}
}

// Puts back a stone that was lifted, or fails with a Refusal and changes nothing. It has lain there
// before, so it isn't asked for the margins that a new one has to leave.
pub fn Hanging.put_back(edit self, stone: Stone) {
  claim if fails { identical(self, old self) }
  claim @carries_on_from(old self) and @cloth.plaited == old @cloth.plaited
  claim identical(@cloth.promises, old @cloth.promises)
  claim if succeeds { identical(@draft.stones(), old @draft.stones() + [stone]) }
  claim @keeps_stones_of(old self)
  claim fails Refusal.plaited == (old self).has_reached(stone)
  claim if (old self).goes_by(stone) { succeeds or fails Refusal.promised }

  if @has_reached(stone) { fail Refusal.plaited }
  if @cloth.promises.any(request => crowds(stone, request.x, wall.y_of(request.row))) {
    fail Refusal.promised
  }

  @part_for(stone, through: @last_planned_row()) catch refusal {
    is_hurried = refusal == :no_room and @is_close_to(stone)
    @lay_aside(stone, otherwise: if is_hurried { :too_close } else { refusal })
  }
}
