// Opens the link in the page's address, and shows its progress while that's plaited again.
import router
import widgets/dialog
import widgets/toasts
import ./address
import ./discarding
import ./link
import ./pointer
import ./replay { Replay }
import ./stage
import ./world { World }

// How much of a link has been plaited again, from 0.0 to 1.0, while one is being opened.
pub var share_done: F64? = none

// A link that's pasted over this page's own address doesn't load the page again.
task follow_address {
  restart on router.fragment()

  if router.arrival != :replaced { open_link(router.fragment()) }
}

pub action open_link(text: Text) {
  restart if running

  if not text.is_empty() {
    if await reopened(text) is some(next) {
      _ = await discarding.offer(next)
    } else {
      // A page that has just loaded has a fresh hanging already.
      if router.arrival != :loaded { _ = stage.give_way() }
      toasts.show("That link can't be opened.", kind: :error, duration: 15s)
    }
  }

  address.rewrite(stage.world)
}

// The hanging that a link holds. The page has a turn between each part of the work and the next.
fn reopened(text: Str) -> World? {
  var replay = Replay(try link.read(text))
  pointer.let_go()
  on_exit(() => @share_done = none)
  loop {
    @share_done = replay.share_done()
    await sleep(1ms)
    var next = (replay.advance() catch _ { return none }) else continue
    next.frame(F64(Window.size().0), F64(Window.size().1))
    return next
  }
}

// Neither Escape nor Enter closes it, so that a stray key can't stop a reload. "Don't open it"
// leaves this address for Back to return to.
pub view Opening(share: F64) {
  <dialog.AlertDialog class="opening" aria-label="Opening the link" on.close={}>
    <label tabindex="-1" autofocus>
      "Opening the link…" <progress value={share}></progress>
    </label>
    <a href="/">"Don't open it"</a>
  </dialog.AlertDialog>
}
