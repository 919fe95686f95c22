// Writes a shared group.
import icons { Icon }
import router
import widgets/dialog
import ../edits
import ../parts/editing { ChangedElsewhere, LeavingGuard }
import ../parts/frame { Frame, Missing }
import ../parts/group_users { GroupUsers, JustReworded }
import ../parts/impact_panel { ImpactPanel }
import ../parts/outline_editor { OutlineEditor }
import ../rules/cases { Group }
import ../rules/ids { GroupId, VariationId }
import ../rules/impact { rewordings }
import ../rules/library { Library, Refusal }
import ../rules/outline { GroupDraft }
import ../store

data LastSave { group: Group, reworded: List<VariationId> }

view NewGroup() at "/groups/new" in Frame { <GroupEditor id={none} found={none}/> }

view EditGroup(id: Int) at "/groups/{id}" in Frame {
  <GroupEditor id={GroupId(id)} found={store.library.groups.get(GroupId(id))}/>
}

view GroupEditor(id: GroupId?, found: Group?) {
  live session = editing.session()
  var opened = found
  var draft = GroupDraft(found)
  var has_tried_saving = false
  var last_save: LastSave? = none
  live saved: Group? = if @session.is_replaced { none } else { found }
  live group = @draft.group()
  live is_changed = @group != GroupDraft(@opened).group()

  task follow_saved_group {
    restart on found, store.library.identity

    if not @is_changed or @saved == @group { reopen() }
  }

  fn reopen() {
    @session.reopen()
    @opened = found
    @draft = GroupDraft(found)
    @has_tried_saving = false
  }

  fn submit() {
    @has_tried_saving = true
    if @draft.problem() is not none { return }
    if id is some(known) and @saved is not none {
      save_over(known, copy @group)
    } else {
      @session.save_once(() => add(@group))
    }
  }

  // The editor stays open for more edits, so this can't be saved just once. Instead it skips what's
  // already saved, as on a second click, which would leave an Undo that does nothing.
  fn save_over(known: GroupId, edited: Group) {
    if store.library.groups.get(known) == edited { return }
    before = copy store.variations
    notice = "Saved “{edited.name}”."
    if not edits.make_with_undo(notice, it => it.change_group(known, edited)) { return }
    reworded = rewordings(before, store.library, store.current_release).map(change => change.id)
    @last_save = LastSave { group: edited, reworded }
  }

  if id is not none and @opened is none {
    <Missing what="group"/>
    return
  }

  heading = @opened?.name else "New shared group"

  <title>"{heading} · Stillgreen"</title>
  <header>
    <hgroup>
      <h1>{heading}</h1>
      <p>"What you save here reaches every case that uses these steps."</p>
    </hgroup>
    if id is some(known) and @saved is some(current) {
      <button class="ghost" on.click={delete(known, current.name, @is_changed)}>
        <Icon name={icons.trash_2}/>"Delete group"
      </button>
    }
  </header>
  if @saved != @opened {
    <ChangedElsewhere is_deleted={@saved is none} on.reopen={reopen()}/>
  }
  <div class="with-aside">
    <form class="panel" on.submit={submit()}>
      <label>
        "Name" <input value={edit @draft.name} placeholder="Sign in" autofocus={id is none}/>
      </label>
      <OutlineEditor outline={edit @draft.outline}/>
      if @has_tried_saving and @draft.problem() is some(problem) {
        <p class="alert danger" role="alert">{problem}</p>
      }
      <footer>
        <button type="button" class="ghost" disabled={not @is_changed} on.click={reopen()}>
          "Revert"
        </button>
        <button class="primary" disabled={not @is_changed}>"Save"</button>
      </footer>
    </form>
    if id is some(known) and @saved is some(current) {
      if @is_changed {
        <ImpactPanel edited={with_group(store.library, known, @group)}/>
      } else if @last_save is some(last)
          and last.group == current
          and not last.reworded.is_empty() {
        <JustReworded ids={last.reworded}/>
      } else {
        <GroupUsers id={known}/>
      }
    }
  </div>
  <LeavingGuard is_changed={@is_changed}/>
}

// Returns whether it was saved.
fn add(group: Group) -> Bool {
  _ = edits.make(it => it.add_group(group)) else return false
  router.replace("/groups")
  true
}

// A save that would be refused changes nothing.
fn with_group(take library: Library, id: GroupId, group: Group) -> Library {
  library.change_group(id, group) catch _ {}
  library
}

action delete(id: GroupId, name: Text, has_unsaved_edit: Bool) {
  skip if running

  asked_in = copy store.library.identity
  users = store.library.count_users(id)
  steps = if has_unsaved_edit { "saved steps" } else { "steps" }
  detail = if users == 0 {
    "No case uses it."
  } else {
    "Its {steps} will first be copied into {users.with_noun("case", "cases")}, so no result will go stale."
  }

  if await dialog.confirm(
    "Delete “{name}”?",
    detail: if has_unsaved_edit { "{detail} Your unsaved edit will be lost." } else { detail },
    accept: "Delete",
    is_destructive: true,
  ) {
    if store.library.has_replaced(asked_in) { return edits.show_refusal(Refusal.deleted.message) }
    if edits.make_with_undo("Deleted “{name}”.", it => it.delete_group(id)) {
      router.replace("/groups")
    }
  }
}
