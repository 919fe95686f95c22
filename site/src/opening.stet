// Puts a whole library in place: the sample on a first visit, or any in place of everything.
import page
import ./edits
import ./ledger
import ./rules/backup { Backup }
import ./rules/manifest { Manifest }
import ./rules/sample
import ./shelf

pub var is_loading = true

task open {
  run while not ledger.is_loading

  if shelf.is_empty and ledger.is_empty {
    contents = sample.bookshop(Clock.now()).with_identity(page.uuid())
    if shelf.replace_with(contents.library, Manifest()) { ledger.load(contents) }
  }

  @is_loading = false
}

// Returns false, and changes nothing, if the browser won't keep the new library in place of the
// old.
pub fn replace_everything(backup: Backup) -> Bool {
  contents = backup.settled().with_identity(page.uuid())
  if not shelf.replace_with(contents.library, Manifest.of(contents)) { return false }
  edits.end_undo()
  ledger.erase_all()
  ledger.load(contents)
  true
}
