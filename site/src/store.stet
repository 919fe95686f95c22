// What the page shows: the saved library, what belongs to it, and where each variation stands.
// Nothing here changes them. That's done by edits, running, releasing, signing and opening.
import ./ledger
import ./rules/releases { current_of, keeping_named, listed, newest_first, with_unreadable }
import ./rules/runs { Run, Standing, latest_runs, oldest_first }
import ./rules/variations { Status, survey }
import ./shelf

pub live library = shelf.library
pub live runs = oldest_first(@library.own_runs(ledger.runs))
pub live reports = @library.own_reports(ledger.reports)

// The releases that results name, and those that reports do.
pub live tested_release_ids = @runs.filter_map(run => run.release)
pub live signed_release_ids = @reports.map(report => report.release)

// One that's been taken back still matters to its sheets, and keeps its id from the next.
pub live releases_with_taken_back = {
  saved = @library.own_releases(ledger.releases).map(it => @library.settled_release(it))
  named = @tested_release_ids + @signed_release_ids
  with_unreadable(keeping_named(saved, named), named, @library)
}

pub live releases = newest_first(listed(@releases_with_taken_back))
pub live current_release = current_of(@releases)
pub live variations = survey(@library, @runs, @current_release)
live latest = latest_runs(@runs)

// Retest isn't counted or offered until there's a release.
pub live statuses = Status.all.filter(status => status != :retest or @current_release is not none)

pub fn standing_of(run: Run) -> Standing { run.standing(@library, @latest, @current_release) }

pub fn find_run(id: Str) -> Run? {
  run = try ledger.find(id)
  if @library.owns_run(run) { run } else { none }
}
