// What the page keeps in the browser. Every change goes through this file.
import page
import storage
import widgets/toasts
import ./ledger
import ./rules/backup { Backup }
import ./rules/library { Library, Refusal }
import ./rules/rounds { Attempt }
import ./rules/runs { Outcome, Run, oldest_first }
import ./rules/sample
import ./rules/variations { survey }

live saved_library = storage.slot("library", Library(), area: :unsent)

pub var is_loading = true

pub live is_damaged = @saved_library.is_unreadable or ledger.is_damaged

pub live is_unsaved = @saved_library.has_failed or ledger.has_failed
pub live library = @saved_library.value
pub live runs = oldest_first(ledger.runs)
pub live variations = survey(@library, @runs)

pub fn find_run(id: Str) -> Run? { ledger.find(id) }

task open {
  run while not ledger.is_loading

  is_first_visit = @saved_library.found is none and not @saved_library.is_unreadable
  if is_first_visit and ledger.is_empty { add_contents(sample.bookshop(Clock.now())) }
  @is_loading = false
}

pub fn record(attempt: Attempt, outcome: Outcome, tester: Str) {
  // An Undo from before the run could take away the very row that was run.
  offer_undo.stop()
  run = attempt.finish(@library, outcome, page.uuid(), tester, Clock.now(), @runs) else return
  ledger.add(run)
}

// Makes an edit to the newest saved library.
pub fn change<R: Owned, E>(edit_library: pure fn(edit Library) -> R fails E) -> R fails E {
  offer_undo.stop()
  recorded = @runs.map(run => run.variation)
  @saved_library.change((edit it) => {
    it.reserve(recorded)
    edit_library(edit it)
  })
}

// The same, with a notice that can take it back.
pub fn change_with_undo<E>(notice: Str, edit_library: pure fn(edit Library) fails E) fails E {
  before = change((edit it) => {
    was = copy it
    edit_library(edit it)
    was
  })

  if not @saved_library.has_failed { offer_undo(notice, before, @library) }
}

pub fn report(refusal: Refusal) { toasts.show(refusal.message, kind: :error) }

action offer_undo(notice: Text, before: Library, after: Library) {
  restart if running

  if not await toasts.show_with_button(notice, "Undo") { return }
  if @library == after {
    @saved_library.set(after.undone_to(before))
  } else {
    toasts.show("That can't be undone, since the library has changed again.", kind: :warning)
  }
}

pub fn replace_everything(contents: Backup) {
  offer_undo.stop()
  ledger.erase_all()
  add_contents(contents)
}

fn add_contents(contents: Backup) {
  @saved_library.set(contents.library.with_identity(page.uuid()))
  ledger.load(contents.runs)
}
