// What came with the file that was last opened. Its library is saved at once, and the rest only
// later, so this is saved with the library, to tell whether the rest arrived.
import json { Json }
import ./backup { Backup }
import ./library { Library }
import ./releases { Release }
import ./reports { Report }
import ./runs { Run }

// A result, a release or a report. One that's added later has a greater number.
data Entry { number: Int, id: Text = "" }
Entry is Json

data Listing { count: Int = 0, last: Entry? = none }
Listing is Json

pub type Manifest {
  pub readonly identity: Text = "",
  runs: Listing = Listing {},
  releases: Listing = Listing {},
  reports: Listing = Listing {},
}

pub Manifest is Json

pub fn Manifest.new() -> Manifest { Manifest {} }

pub fn Manifest.of(file: Backup) -> Manifest {
  identity = file.library.identity
  Manifest {
    identity,
    runs: Listing.of(run_entries(identity, file.runs)),
    releases: Listing.of(release_entries(identity, file.releases)),
    reports: Listing.of(report_entries(identity, file.reports)),
  }
}

// It has no identity until a file has been opened.
pub fn Manifest.applies_to(self, library: Library) -> Bool {
  @identity != "" and library.owns(@identity)
}

pub fn Manifest.is_met_by(self, runs: [Run], releases: [Release], reports: [Report]) -> Bool {
  @runs.is_met_by(run_entries(@identity, runs))
    and @releases.is_met_by(release_entries(@identity, releases))
    and @reports.is_met_by(report_entries(@identity, reports))
}

fn Listing.of(entries: [Entry]) -> Listing {
  Listing { count: entries.size, last: entries.max_by(entry => entry.number) }
}

// While the last is there, nothing that's added can be counted in place of one that's missing.
fn Listing.is_met_by(self, found: [Entry]) -> Bool {
  last = @last else return true
  found.has(last) and found.count(entry => entry.number <= last.number) >= @count
}

fn run_entries(identity: Str, runs: [Run]) -> List<Entry> {
  runs
    .filter(it => it.library_identity == identity)
    .map(it => Entry { number: it.number, id: it.id })
}

fn release_entries(identity: Str, releases: [Release]) -> List<Entry> {
  releases.filter(it => it.library_identity == identity).map(it => Entry { number: Int(it.id) })
}

fn report_entries(identity: Str, reports: [Report]) -> List<Entry> {
  reports
    .filter(it => it.library_identity == identity)
    .map(it => Entry { number: it.number, id: it.id })
}
