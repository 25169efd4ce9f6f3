// Undoing a tap in its own row, by going back to the plan that there was before it.
part of hanging

// All that a plan follows from. Its rows take megabytes, so they're worked out again when needed.
pub data Bookmark { front_row: Size, rows_ahead: Size, draft: Draft, promises: List<Request> }

// How many rows were plaited or planned.
pub spec fn Bookmark.planned(self) -> Int { @front_row + 1 + @rows_ahead }

pub fn Hanging.bookmark(self) -> Bookmark {
  claim identical(result.draft, @draft) and identical(result.promises, @cloth.promises)
  claim result.front_row == @cloth.plaited - 1 and result.planned() == @cloth.rows.size

  Bookmark {
    front_row: @front_row(),
    rows_ahead: @cloth.rows.size - @cloth.plaited,
    draft: @draft,
    promises: @cloth.promises,
  }
}

// Goes back to a plan that it had in this row, when it had at most one promise less.
pub fn Hanging.return_to(edit self, mark: Bookmark) {
  spec kept = mark.promises.size
  proved require mark.front_row == @front_row() and kept <= @cloth.promises.size <= kept + 1
  proved require identical(@cloth.promises[..kept], mark.promises)
  claim identical(@bookmark(), mark) and @is_plaited_as(old self)

  var steps = [@step(0)].list()
  mark.draft.go_on(edit steps, mark.rows_ahead + 1)
  _ = steps.remove(0)
  if @cloth.promises.size > mark.promises.size { @cloth.withdraw(mark.promises.size) }
  @lay_out(mark.draft, steps, none) catch _ {
    panic("a draft doesn't give the plan that it gave before")
  }
}
