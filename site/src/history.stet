// A person's accepted taps, and how each is taken back.
import ./hand { Deed }
import ./hanging { Bookmark, Hanging }

// What a tap did, and how the hanging stood just before it.
pub data Move { deed: Deed, before: Bookmark }

// Undoes the newest move that still stands, or fails with a Refusal and changes nothing.
pub fn Move.take_back(self, edit hanging: Hanging) {
  // Planning again might find other routes than there were, so the old ones are used while they
  // fit.
  if @before.front_row == hanging.front_row() {
    hanging.return_to(@before)
    return
  }

  match @deed {
    :ask(_) => hanging.withdraw(@before.promises.size)
    :drop(stone) => hanging.lift(stone)
    :lift(stone) => hanging.put_back(stone)
  }
}
