// What the page keeps in the browser. Every change goes through this file.
import json
import page
import storage
import widgets/toasts
import ./ledger
import ./rules/backup { Backup }
import ./rules/library { Library, Refusal }
import ./rules/rounds { Attempt }
import ./rules/runs { Outcome, Run, belonging_to, oldest_first }
import ./rules/sample
import ./rules/variations { survey }

const library_key = "library"

live saved_library = storage.slot(library_key, Library(), area: :unsent)

pub var is_loading = true

pub live is_damaged = @saved_library.is_unreadable or ledger.is_damaged

pub live is_unsaved = @saved_library.has_failed or ledger.has_failed
pub live library = @saved_library.value
pub live runs = oldest_first(belonging_to(@library, ledger.runs))
pub live variations = survey(@library, @runs)

// Whatever holds on to an id has to ask this, since the id means something else in another library.
pub fn is_replaced(identity: Str) -> Bool { identity != @library.identity }

pub fn find_run(id: Str) -> Run? {
  run = try ledger.find(id)
  if run.belongs_to(@library) { run } else { none }
}

task open {
  run while not ledger.is_loading

  is_first_visit = @saved_library.found is none and not @saved_library.is_unreadable
  if is_first_visit and ledger.is_empty {
    add_contents(sample.bookshop(Clock.now()).with_identity(page.uuid()))
  }

  @is_loading = false
}

pub fn record(attempt: Attempt, outcome: Outcome, tester: Str) {
  // An Undo from before the run could take away the very row that was run.
  offer_undo.stop()
  run = attempt.finish(@library, outcome, page.uuid(), tester, Clock.now(), @runs) else return
  ledger.add(run)
}

// Makes an edit to the newest saved library.
pub fn change<R: Owned, E>(edit_library: pure fn(edit Library) -> R fails E) -> R fails E {
  offer_undo.stop()
  recorded = @runs.map(run => run.variation)
  @saved_library.change((edit it) => {
    it.reserve(recorded)
    edit_library(edit it)
  })
}

// The same, with a notice that can take it back.
pub fn change_with_undo<E>(notice: Str, edit_library: pure fn(edit Library) fails E) fails E {
  before = change((edit it) => {
    was = copy it
    edit_library(edit it)
    was
  })

  if not @saved_library.has_failed { offer_undo(notice, before, @library) }
}

pub fn report(refusal: Refusal) { toasts.show(refusal.message, kind: :error) }

action offer_undo(notice: Text, before: Library, after: Library) {
  restart if running

  if not await toasts.show_with_button(notice, "Undo") { return }
  is_undone = @saved_library.change((edit it) => {
    if it != after { return false }
    it = after.undone_to(before)
    true
  })

  if not is_undone {
    toasts.show("That can't be undone, since the library has changed again.", kind: :warning)
  }
}

// Returns false, and changes nothing, if the browser won't keep the new library in place of the
// old.
pub fn replace_everything(backup: Backup) -> Bool {
  contents = backup.with_identity(page.uuid())

  // This is tried outside the slot, which would take the new value even if it couldn't save it.
  is_kept = Storage.set(:unsent, library_key, json.encode(contents.library))
  if not is_kept and Storage.get(:unsent, library_key) is not none { return false }
  offer_undo.stop()
  ledger.erase_all()
  add_contents(contents)
  true
}

fn add_contents(contents: Backup) {
  @saved_library.set(contents.library)
  ledger.load(contents.runs)
}
