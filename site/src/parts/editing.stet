// What all the editors have in common.
import router
import widgets/dialog
import ../store

// One opening of an editor. It knows which library that was in, and saves only once.
pub helper session() {
  pub var opened_in = store.library.identity
  var has_saved = false

  // If so, the ids that the editor holds now mean other things, and it mustn't save over those.
  pub live is_replaced = store.library.has_replaced(@opened_in)

  // For an editor that drops its draft, and starts again from the library that's there now.
  pub fn reopen() { @opened_in = store.library.identity }

  // For a save that closes the editor, since a second click can come before that has left the
  // screen. `save` returns whether it saved, and can be tried again until it has.
  pub fn save_once(save: fn() -> Bool) {
    if not @has_saved { @has_saved = save() }
  }
}

pub view LeavingGuard(is_changed: Bool) {
  live leaving = router.hold_before_leaving(is_changed, "Leave without saving?")

  if @leaving.is_held {
    <dialog.AlertDialog aria-label="Unsaved changes" on.close={@leaving.cancel()}>
      <h2>"Leave without saving?"</h2>
      <footer>
        <button type="button" autofocus on.click={@leaving.cancel()}>"Keep editing"</button>
        <button type="button" class="danger" on.click={@leaving.go_on()}>"Discard changes"</button>
      </footer>
    </dialog.AlertDialog>
  }
}

pub view ChangedElsewhere(is_deleted: Bool, on.reopen) {
  <div class="alert warning row" role="alert">
    if is_deleted {
      "This has been deleted since you opened it. Saving will add it as a new one."
    } else {
      "This has been changed since you opened it. Saving will replace that change."
      <button type="button" class="small" on.click={on.reopen()}>"Open the newer version"</button>
    }
  </div>
}
