import widgets/dialog
import ../releasing
import ../rules/ids { RequirementId }
import ../rules/releases { Objection, Release }
import ../store
import ./editing { ChangedElsewhere, LeavingGuard }

data Draft { name: Text = "", unticked: List<RequirementId> = [] }

fn draft_of(release: Release?) -> Draft {
  if release is some(it) { Draft { name: it.name, unticked: it.unticked } } else { Draft {} }
}

// Changes a release, or starts one if there's none.
pub view ReleaseDialog(release: Release? = none, on.close) {
  live session = editing.session()
  var opened = release
  var draft = draft_of(release)
  var objection: Objection? = none
  live saved: Release? = if @session.is_replaced {
    none
  } else {
    store.releases.first_where(it => it.id == @opened?.id)
  }

  live ids = store.library.requirements.keys()
  live heading = if @opened is some(it) { "Edit {it.name}" } else { "Start a release" }

  // The ids mean other requirements in the new library.
  task forget_ticks {
    restart on store.library.identity

    if @session.is_replaced { @draft.unticked = [] }
  }

  fn reopen() {
    @opened = @saved else return
    @draft = draft_of(@opened)
  }

  fn set_ticked(chosen: [RequirementId], is_ticked: Bool) {
    @draft.unticked.retain(id => not chosen.has(id))
    if not is_ticked { @draft.unticked.extend(chosen) }
  }

  fn save() -> Bool {
    {
      if @saved?.id is some(id) {
        releasing.change(id, @draft.name, @draft.unticked)
      } else {
        releasing.start(@draft.name, @draft.unticked)
      }
    } catch found {
      @objection = found
      return false
    }

    on.close()
    true
  }

  <dialog.AlertDialog aria-label={@heading} on.close={on.close()}>
    <form on.submit={@session.save_once(save)}>
      <h2>{@heading}</h2>
      if @saved != @opened {
        <ChangedElsewhere is_deleted={@saved is none} on.reopen={reopen()}/>
      }
      <label>
        "Name"
        <input value={edit @draft.name} placeholder="2.0" autofocus on.input={@objection = none}/>
      </label>
      <fieldset>
        <legend>"Requirements to retest"</legend>
        <small class="muted">
          "Earlier passes carry over, unless their case covers a ticked requirement, or none at all."
        </small>
        if @ids.size > 1 {
          <div class="row">
            <button type="button" class="small" on.click={set_ticked(@ids, true)}>
              "Tick all"
            </button>
            <button type="button" class="small" on.click={set_ticked(@ids, false)}>
              "Untick all"
            </button>
          </div>
        }
        <div class="ticks">
          for id, requirement in store.library.requirements {
            <label>
              <input
                type="checkbox"
                checked={not @draft.unticked.has(id)}
                on.change={set_ticked([id], checked)}
              />
              <span><span class="code">{id.code()}</span>" {requirement.title}"</span>
            </label>
          }
        </div>
      </fieldset>
      if @objection is some(objection) {
        <p class="alert danger" role="alert">{objection.message}</p>
      }
      <footer>
        <button type="button" on.click={on.close()}>"Cancel"</button>
        <button class="primary">
          if @opened is none { "Start" } else { "Save" }
        </button>
      </footer>
    </form>
  </dialog.AlertDialog>
  <LeavingGuard is_changed={@draft != draft_of(@opened)}/>
}
