// Writes a shared group.
import router
import ../parts/editing { ChangedElsewhere, LeavingGuard }
import ../parts/frame { Frame, Missing }
import ../parts/outline_editor { OutlineEditor }
import ../rules/cases { Group }
import ../rules/ids { GroupId }
import ../rules/outline { GroupDraft }
import ../store

view NewGroup() at "/groups/new" in Frame { <GroupEditor id={none} saved={none}/> }

view EditGroup(id: Int) at "/groups/{id}" in Frame {
  <GroupEditor id={GroupId(id)} saved={store.library.groups.get(GroupId(id))}/>
}

view GroupEditor(id: GroupId?, saved: Group?) {
  var opened = saved
  var draft = GroupDraft(saved)
  var has_tried_saving = false
  live group = @draft.group()
  live is_changed = @group != GroupDraft(@opened).group()

  task follow_saved_group {
    restart on saved

    if not @is_changed or saved == @group { reopen() }
  }

  fn reopen() {
    @opened = saved
    @draft = GroupDraft(saved)
    @has_tried_saving = false
  }

  fn save() {
    @has_tried_saving = true
    if @draft.problem() is not none { return }
    edited = copy @group
    if id is some(known) and saved is not none {
      store.change_with_undo(
        "Saved “{edited.name}”.",
        it => it.change_group(known, edited),
      ) catch refusal {
        store.report(refusal)
      }
    } else {
      _ = store.change(it => it.add_group(edited))
      router.replace("/groups")
    }
  }

  if id is not none and @opened is none {
    <Missing what="group"/>
    return
  }

  heading = @opened?.name else "New shared group"

  <title>"{heading} · Stillgreen"</title>
  <header>
    <hgroup>
      <h1>{heading}</h1>
      <p>"What you save here reaches every case that uses these steps."</p>
    </hgroup>
  </header>
  if saved != @opened {
    <ChangedElsewhere is_deleted={saved is none} on.reopen={reopen()}/>
  }
  <div class="with-aside">
    <form class="panel" on.submit={save()}>
      <label>
        "Name" <input value={edit @draft.name} placeholder="Sign in" autofocus={id is none}/>
      </label>
      <h2>"Steps"</h2>
      <p class="muted">
        "Write a placeholder such as " <mark>"\{email}"</mark> " for each case to fill in."
      </p>
      <OutlineEditor outline={edit @draft.outline}/>
      if @has_tried_saving and @draft.problem() is some(problem) {
        <p class="alert danger" role="alert">{problem}</p>
      }
      <footer>
        <button type="button" class="ghost" disabled={not @is_changed} on.click={reopen()}>
          "Revert"
        </button>
        <button class="primary" disabled={not @is_changed}>"Save"</button>
      </footer>
    </form>
  </div>
  <LeavingGuard is_changed={@is_changed}/>
}
