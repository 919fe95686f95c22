// What the page keeps in the browser. Every change to the library, or to its results, releases or
// reports, goes through this file.
import page
import ./edits
import ./ledger
import ./rules/backup { Backup }
import ./rules/ids { ReleaseId, RequirementId }
import ./rules/manifest { Manifest }
import ./rules/releases as release_rules {
  Objection, Obstacle, Release, current_of, keeping_named, listed, newest_first, with_unreadable,
}
import ./rules/reports { Signature, sign }
import ./rules/rounds { Attempt }
import ./rules/runs { Outcome, Run, Standing, latest_runs, oldest_first }
import ./rules/sample
import ./rules/variations { Status, survey }
import ./shelf

pub var is_loading = true

pub live is_damaged = ledger.is_damaged
pub live is_unsaved = shelf.has_failed or ledger.has_failed
pub live has_unsaved_report = ledger.has_unsaved_report
pub live library = shelf.library
pub live runs = oldest_first(@library.own_runs(ledger.runs))
pub live reports = @library.own_reports(ledger.reports)
live tested_releases = @runs.filter_map(run => run.release)
live signed_releases = @reports.map(report => report.release)
live named_releases = @tested_releases + @signed_releases
live found_releases = @library.own_releases(ledger.releases).map(it => @library.settled_release(it))
live own_releases = keeping_named(@found_releases, @named_releases)

// This includes those that were taken back.
pub live all_releases = with_unreadable(@own_releases, @named_releases, @library)

pub live releases = newest_first(listed(@all_releases))
pub live current_release = current_of(@releases)
pub live variations = survey(@library, @runs, @current_release)
live latest = latest_runs(@runs)

// This goes by what has arrived, so that it's also true while another tab is still saving a file.
pub live is_half_opened = not @is_loading
  and shelf.manifest.identity != ""
  and @library.owns(shelf.manifest.identity)
  and (ledger.has_failed_load
    or not shelf.manifest.is_met_by(ledger.runs, ledger.releases, ledger.reports))

// Retest isn't counted or offered until there's a release.
pub live statuses = Status.all.filter(status => status != :retest or @current_release is not none)

pub fn standing_of(run: Run) -> Standing { run.standing(@library, @latest, @current_release) }

pub fn find_run(id: Str) -> Run? {
  run = try ledger.find(id)
  if @library.owns_run(run) { run } else { none }
}

task open {
  run while not ledger.is_loading

  if shelf.is_empty and ledger.is_empty {
    contents = sample.bookshop(Clock.now()).with_identity(page.uuid())
    if shelf.replace_with(contents.library, Manifest()) { ledger.load(contents) }
  }

  @is_loading = false
}

pub fn record(attempt: Attempt, outcome: Outcome, tester: Str) {
  // An Undo from before the run could take away the very row that was run.
  edits.end_undo()
  run = attempt.finish(@library, outcome, page.uuid(), tester, Clock.now(), @runs, @all_releases)
    else return
  ledger.add(run)
}

pub fn start_release(name: Str, unticked: [RequirementId]) fails Objection {
  started = release_rules.start(@all_releases, @library, name, unticked, Clock.now())
  ledger.save_release(@library.with_untick_origins(started))
  edits.end_undo()
}

pub fn change_release(id: ReleaseId, name: Str, unticked: [RequirementId]) fails Objection {
  changed = release_rules.change(@releases, id, name, unticked)
  ledger.save_release(@library.with_untick_origins(changed))
  edits.end_undo()
}

// This changes nothing, so it can be tried before asking.
pub fn as_taken_back(asked: Release) -> Release fails Obstacle {
  release_rules.take_back(asked, @releases, @tested_releases, @signed_releases)
}

// `identity` is that of the library in which the question was asked.
pub fn take_back_release(identity: Str, asked: Release) fails Obstacle {
  shelf.read_again()
  if @library.has_replaced(identity) { fail Obstacle.replaced }
  ledger.save_release(as_taken_back(asked))
  edits.end_undo()
}

// Fails unless this tab has all of the newest library, and it's the one that the signer looked at.
pub fn check_signable(identity: Str) fails Objection {
  // Another tab may have reworded something just now.
  shelf.read_again()
  if @library.is_stand_in() and not shelf.unreadable.is_empty() { fail Objection.stand_in }
  if @library.has_replaced(identity) { fail Objection.not_current }
  if shelf.is_outdated() { fail Objection.outdated }
  if @is_damaged or @is_half_opened { fail Objection.incomplete }
}

// Returns the report's id. `identity` is that of the library that the signer was looking at.
pub fn sign_off(identity: Str, signature: Signature) -> Text fails Objection {
  check_signable(identity)
  number = (@reports.first()?.number else 0) + 1
  signed = sign(signature, @library, @variations, @releases, page.uuid(), number)
  ledger.add_report(signed)
  edits.end_undo()
  signed.id
}

// Returns false, and changes nothing, if the browser won't keep the new library in place of the
// old.
pub fn replace_everything(backup: Backup) -> Bool {
  contents = backup.settled().with_identity(page.uuid())
  if not shelf.replace_with(contents.library, Manifest.of(contents)) { return false }
  edits.end_undo()
  ledger.erase_all()
  ledger.load(contents)
  true
}
