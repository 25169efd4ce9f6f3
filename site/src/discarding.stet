// Replacing the hanging, which asks first if it has been worked on.
import widgets/dialog
import ./pointer
import ./stage
import ./world { World }

// Begins another hanging, but asks first if this one has been worked on.
pub action start_over() {
  skip if running

  if stage.give_way() { return }
  if await is_discard_agreed() { stage.discard() }
}

// Shows the next hanging, but asks first if this one has been worked on. Returns whether it did.
pub fn offer(next: World) -> Bool {
  if stage.give_way_to(next) { return true }
  if not await is_discard_agreed() { return false }
  stage.discard_for(next)
  true
}

fn is_discard_agreed() -> Bool {
  pointer.let_go()
  await dialog.confirm(
    "Discard this hanging?",
    accept: "Discard",
    decline: "Keep it",
    is_destructive: true,
  )
}
