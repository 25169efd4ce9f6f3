// A person's accepted taps, and how each is taken back.
import ./hand { Deed }
import ./hanging { Bookmark, Hanging, Refusal }
import ./stones

// What a tap did, and how the hanging stood just before it.
pub data Move { deed: Deed, before: Bookmark }

// A call's promise comes just after those that were made before it, and all of them still stand.
// Any more, such as the maker's, were made in a later row. The plan is no shorter.
pub spec fn Move.leads_to(self, later: Bookmark) -> Bool {
  position = @before.promises.size
  count = position + if @deed is :ask(_) { 1 } else { 0 }
  later.front_row >= @before.front_row
    and later.planned() >= @before.planned()
    and later.promises.size >= count
    and (every p in 0..position { identical(later.promises[p], @before.promises[p]) })
    and (if @deed is :ask(request) { identical(later.promises[position], request) })
    and if later.front_row == @before.front_row { later.promises.size == count }
}

// Each move leads to the next, and the last to the hanging as it's now.
pub spec fn lead_to(moves: [Move], now: Bookmark) -> Bool {
  (every k in 1..moves.size { moves[k - 1].leads_to(moves[k].before) })
    and if moves.last() is some(newest) { newest.leads_to(now) }
}

// `now` is the hanging that `was`, less this move and nothing else.
pub spec fn Move.is_undone_in(self, now: Hanging, was: Hanging) -> Bool {
  (promises, position) = (was.cloth.promises, @before.promises.size)
  now.is_plaited_as(was)
    and (if @deed is :ask(request) {
      identical(promises[position], request)
        and identical(now.cloth.promises, promises[..position] + promises[position + 1..])
    } else {
      identical(now.cloth.promises, promises)
    })
    and if was.front_row() == @before.front_row {
      identical(now.bookmark(), @before)
    } else {
      @has_its_stone_undone_in(now, was)
    }
}

spec fn Move.has_its_stone_undone_in(self, now: Hanging, was: Hanging) -> Bool {
  lying = was.draft.stones()
  (match @deed {
    :ask(_) => identical(now.draft.stones(), lying)
    :drop(stone) => identical(now.draft.stones(), lying.filter(other => other != stone))
    :lift(stone) => identical(now.draft.stones(), lying + [stone])
      and if stone.is_above(@before.planned()) { now.has_settled(stone) }
  })
    and every stone in lying {
      if was.plans_past(stone) and @deed != :drop(stone) { now.has_settled(stone) }
    }
}

// Since the tap, the plaiting has reached the spot that was called, or the top of the stone.
pub spec fn Move.is_overtaken_in(self, hanging: Hanging) -> Bool {
  hanging.front_row() > @before.front_row and match @deed {
    :ask(request) => request.row <= hanging.front_row()
    :drop(stone) | :lift(stone) => stone.y - stone.radius <= F64(hanging.front_row()) * 1.25
  }
}

// Undoes the newest move that still stands, or fails with a Refusal and changes nothing.
pub fn Move.take_back(self, edit hanging: Hanging) {
  proved require @leads_to(hanging.bookmark())
  claim if fails { identical(hanging, old hanging) } else { @is_undone_in(hanging, old hanging) }
  claim fails Refusal.plaited == @is_overtaken_in(old hanging)
  claim if fails and not @is_overtaken_in(old hanging) {
    @deed is not :ask(_) and hanging.front_row() > @before.front_row
  }

  // Planning again might find other routes than there were, so the old ones are used while they
  // fit.
  if @before.front_row == hanging.front_row() {
    hanging.return_to(@before)
    return
  }

  match @deed {
    :ask(_) => hanging.withdraw(@before.promises.size)
    :drop(stone) => hanging.lift(stone)
    :lift(stone) => {
      hanging.put_back(stone)
      proof stones.stays_above(stone, @before.planned(), hanging.cloth.rows.size)
    }
  }
}
