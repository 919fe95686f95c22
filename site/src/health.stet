// What has gone wrong with the browser's storage, apart from a library that can't be read, which
// the shelf keeps track of.
import ./ledger
import ./opening
import ./shelf

// The ways in which what's shown can be incomplete. Each is a warning on every screen, and stops a
// signing.
pub table Gap | warning: Str {
  damaged     | "Some of what's saved in this browser can't be read, so what's shown is incomplete. You can open a backup from Your data."
  half_opened | "Part of the file that was last opened wasn't kept, so what's shown is incomplete. Open the file again from Your data."
}

pub live gaps = Gap.all.filter(gap => match gap {
  :damaged => ledger.is_damaged
  :half_opened => @is_half_opened
})

// This goes by what has arrived, so that it's also true while another tab is still saving a file.
live is_half_opened = not opening.is_loading
  and shelf.manifest.applies_to(shelf.library)
  and (ledger.has_failed_load
    or not shelf.manifest.is_met_by(ledger.runs, ledger.releases, ledger.reports))

pub live is_unsaved = shelf.has_failed or ledger.has_failed
pub live has_unsaved_report = ledger.has_unsaved_report
