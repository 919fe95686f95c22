import unicode
import widgets/dialog
import ../edits
import ../rules/ids { RequirementId }
import ../rules/library { Requirement }
import ../store
import ./editing { ChangedElsewhere, LeavingGuard }

// Edits a requirement, or adds one if there's no id.
pub view RequirementDialog(id: RequirementId? = none, on.close) {
  live session = editing.session()
  live saved: Requirement? = if id is some(known) and not @session.is_replaced {
    store.library.requirements.get(known)
  } else {
    none
  }

  var opened = @saved else Requirement { title: "" }
  var draft = @opened
  live heading = if id is some(known) { "Edit {known.code()}" } else { "New requirement" }

  fn reopen() {
    @opened = @saved else return
    @draft = @opened
  }

  fn save() -> Bool {
    requirement = Requirement {
      title: unicode.trim(@draft.title),
      detail: unicode.trim(@draft.detail),
    }

    is_saved = if id is some(known) and @saved is not none {
      edits.make(it => it.change_requirement(known, requirement)) is not none
    } else {
      edits.make(it => it.add_requirement(requirement)) is not none
    }

    if is_saved { on.close() }
    is_saved
  }

  <dialog.AlertDialog aria-label={@heading} on.close={on.close()}>
    <form on.submit={@session.save_once(save)}>
      <h2>{@heading}</h2>
      if id is not none and @saved != @opened {
        <ChangedElsewhere is_deleted={@saved is none} on.reopen={reopen()}/>
      }
      <label>"Title" <input value={edit @draft.title} placeholder="What has to be true?"/></label>
      <label>
        "Detail" <textarea value={edit @draft.detail} placeholder="Optional"></textarea>
      </label>
      <footer>
        <button type="button" on.click={on.close()}>"Cancel"</button>
        <button class="primary" disabled={unicode.trim(@draft.title).is_empty()}>"Save"</button>
      </footer>
    </form>
  </dialog.AlertDialog>
  <LeavingGuard is_changed={@draft != @opened}/>
}
