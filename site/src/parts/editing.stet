// What the editors of cases and of groups have in common.
import router
import widgets/dialog

pub view LeavingGuard(is_changed: Bool) {
  live leaving = router.hold_before_leaving(is_changed, "Leave without saving?")

  if @leaving.is_held {
    <dialog.AlertDialog aria-label="Unsaved changes" on.close={@leaving.cancel()}>
      <h2>"Leave without saving?"</h2>
      <footer>
        <button type="button" autofocus on.click={@leaving.cancel()}>"Keep editing"</button>
        <button type="button" class="danger" on.click={@leaving.go_on()}>"Discard changes"</button>
      </footer>
    </dialog.AlertDialog>
  }
}

pub view ChangedElsewhere(is_deleted: Bool, on.reopen) {
  <div class="alert warning row" role="alert">
    if is_deleted {
      "This has been deleted since you opened it. Saving will add it as a new one."
    } else {
      "This has been changed since you opened it. Saving will replace that change."
      <button type="button" class="small" on.click={on.reopen()}>"Open the newer version"</button>
    }
  </div>
}
