// The recorded results, the releases and their reports. No other file can reach them
// (package.stet), and the claims in app.stet say when the functions that change them may be called.
import storage
import ./rules/backup { Backup }
import ./rules/releases { Release }
import ./rules/reports { Report }
import ./rules/runs { Run }

// Runs pile up without limit, and two tabs may record at once, so each is a record of its own.
live saved = storage.records<Run>("runs")
live saved_releases = storage.records<Release>("releases")
live saved_reports = storage.records<Report>("reports")

pub live runs = @saved.all.values()
pub live releases = @saved_releases.all.values()
pub live reports = @saved_reports.all.values()

live unreadable = @saved.unreadable + @saved_releases.unreadable + @saved_reports.unreadable
pub live is_loading = @saved.is_loading or @saved_releases.is_loading or @saved_reports.is_loading

pub live is_empty = @saved.all.is_empty()
  and @saved_releases.all.is_empty()
  and @saved_reports.all.is_empty()
  and @unreadable.is_empty()

pub live is_damaged = @saved.is_unavailable
  or @saved_releases.is_unavailable
  or @saved_reports.is_unavailable
  or not @unreadable.is_empty()

pub live has_unsaved_report = @saved_reports.has_failed
pub live has_failed = @saved.has_failed or @saved_releases.has_failed or @has_unsaved_report

// Whether this tab has yet to save some of what it last loaded.
var is_saving_load = false

pub live has_failed_load = @is_saving_load and @has_failed

task note_saved_load {
  run while @is_saving_load
    and @saved.is_saved
    and @saved_releases.is_saved
    and @saved_reports.is_saved

  @is_saving_load = false
}

pub fn find(id: Str) -> Run? {
  claim never uses Storage.set_file

  @saved.all.get(id)
}

pub fn add(run: Run) { save_new(run) }

pub fn add_report(report: Report) { save_new_report(report) }

// The key names its library, so a tab that hasn't heard of a replacement can't save over the new
// library's copy.
pub fn save_release(release: Release) {
  @saved_releases.set("{release.library_identity}.{Int(release.id)}", release)
}

pub fn load(contents: Backup) {
  for release in contents.releases { save_release(release) }
  for run in contents.runs { save_new(run) }
  for report in contents.reports { save_new_report(report) }
  @is_saving_load = true
}

pub fn erase_all() {
  for id in @saved.all.keys() + @saved.unreadable { @saved.remove(id) }
  for key in @saved_releases.all.keys() + @saved_releases.unreadable { @saved_releases.remove(key) }
  for id in @saved_reports.all.keys() + @saved_reports.unreadable { @saved_reports.remove(id) }
}

fn save_new(run: Run) {
  if @saved.all.has(run.id) { panic("a result is never saved over another") }
  @saved.set(run.id, run)
}

fn save_new_report(report: Report) {
  if @saved_reports.all.has(report.id) { panic("a report is never saved over another") }
  @saved_reports.set(report.id, report)
}
