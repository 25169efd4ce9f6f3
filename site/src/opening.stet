// What shows while a link's hanging is plaited again.
import widgets/dialog

// Neither Escape nor Enter closes it, so that a stray key can't stop a reload. "Don't open it"
// leaves this address for Back to return to.
pub view Opening(share_done: F64) {
  <dialog.AlertDialog class="opening" aria-label="Opening the link" on.close={}>
    <label tabindex="-1" autofocus>
      "Opening the link…" <progress value={share_done}></progress>
    </label>
    <a href="/">"Don't open it"</a>
  </dialog.AlertDialog>
}
