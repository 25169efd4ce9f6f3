// What shows while a link's hanging is plaited again.
import widgets/dialog

// It has no answer to Escape, so that a stray key can't stop a reload. The link leaves this address
// for Back to return to.
pub view Opening(share_done: F64) {
  <dialog.AlertDialog class="opening" aria-label="Opening the link" on.close={}>
    <label>"Opening the link…" <progress value={share_done}></progress></label>
    <a href="/">"Don't open it"</a>
  </dialog.AlertDialog>
}
