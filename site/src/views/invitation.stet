// Asks before the grove in a link replaces the player's own.
import widgets/dialog { AlertDialog }
import ../state/library

pub view Invitation() {
  if library.offered is not none {
    <AlertDialog
      class="confirm"
      aria-label="Open the shared grove?"
      on.close={library.close_offer()}
    >
      <h2>"Open the shared grove?"</h2>
      <p>{library.replacement_warning}</p>
      <div class="confirm-buttons">
        <button on.click={library.close_offer()}>"Keep mine"</button>
        <button class="primary" on.click={library.take_offer()}>"Open it"</button>
      </div>
    </AlertDialog>
  }
}
