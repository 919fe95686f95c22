// Edits to the library, and the offer to undo the latest. An edit that's refused says why, so its
// caller only has to know whether it was made.
import page
import widgets/toasts
import ./rules/library { Library, Refusal }
import ./shelf { StorageRefusal }
import ./store

// Makes an edit to the newest saved library. It returns the edit's answer, or none if it's refused.
pub fn make<R: Owned>(edit_library: pure fn(edit Library) -> R fails Refusal) -> R? {
  end_undo()
  recorded = store.runs.map(run => run.variation)

  // Any earlier release may be current again, once those after it are taken back.
  unticked = store.releases.flat_map(release => release.unticked)
  unique = page.uuid()
  save((edit it) => {
    if it.is_unedited_stand_in() { it = Library.named_stand_in(unique) }
    it.reserve(recorded)
    it.reserve_requirements(unticked)
    edit_library(edit it)
  })
}

// The same, with a notice that can take it back. It returns whether the edit was made.
pub fn make_with_undo(notice: Str, edit_library: pure fn(edit Library) fails Refusal) -> Bool {
  before = make((edit it) => {
    was = copy it
    edit_library(edit it)
    was
  }) else return false

  if not shelf.has_failed { offer_undo(notice, before, store.library) }
  true
}

pub fn end_undo() { offer_undo.stop() }

action offer_undo(notice: Text, before: Library, after: Library) {
  restart if running

  if not await toasts.show_with_button(notice, "Undo") { return }
  is_undone = save((edit it) => {
    if it != after { return false }
    it = after.undone_to(before)
    true
  }) else return

  if not is_undone {
    toasts.show("That can't be undone, since the library has changed again.", kind: :warning)
  }
}

fn save<R: Owned>(edit_library: pure fn(edit Library) -> R fails Refusal) -> R? {
  shelf.change(edit_library) catch refusal {
    show_refusal(match refusal {
      Refusal(by_rules) => by_rules.message
      StorageRefusal(by_storage) => by_storage.message
    })

    return none
  }
}

// The wait lets the second half of a double click go by.
pub action show_refusal(message: Text) {
  skip if running

  toasts.show(message, kind: :error)
  await sleep(500ms)
}
