import unicode
import widgets/dialog
import ../rules/ids { RequirementId }
import ../rules/library { Requirement }
import ../store

// Edits a requirement, or adds one if there's no id.
pub view RequirementDialog(
  id: RequirementId? = none,
  saved: Requirement = Requirement { title: "" },
  on.close,
) {
  var draft = saved
  live heading = if id is some(known) { "Edit {known.code()}" } else { "New requirement" }

  fn save() {
    requirement = Requirement {
      title: unicode.trim(@draft.title),
      detail: unicode.trim(@draft.detail),
    }

    match id {
      // If it has been deleted, this dialog is about to go with its card.
      some(known) => store.change(it => it.change_requirement(known, requirement)) catch _ {}
      none => _ = store.change(it => it.add_requirement(requirement))
    }

    on.close()
  }

  <dialog.AlertDialog aria-label={@heading} on.close={on.close()}>
    <form on.submit={save()}>
      <h2>{@heading}</h2>
      <label>"Title" <input value={edit @draft.title} placeholder="What has to be true?"/></label>
      <label>
        "Detail" <textarea value={edit @draft.detail} placeholder="Optional"></textarea>
      </label>
      <footer>
        <button type="button" on.click={on.close()}>"Cancel"</button>
        <button class="primary" disabled={unicode.trim(@draft.title).is_empty()}>"Save"</button>
      </footer>
    </form>
  </dialog.AlertDialog>
}
