// A whole library with its results, releases and reports, as it's kept in a file.
import json { Json }
import unicode
import ./cases { Case }
import ./library { Library }
import ./ownership_spec { is_settled }
import ./releases { Release }
import ./reports { Report }
import ./runs { Run }

pub data Backup {
  library: Library,
  runs: List<Run>,
  releases: List<Release> = [],
  reports: List<Report> = [],
}

pub Backup is Json { is_saved = true }

// The same library under a new identity, which all that goes with it gets too.
pub fn Backup.with_identity(self, identity: Str) -> Backup {
  claim result.library.identity == identity and result.runs.size == @runs.size
  claim every at, run in @runs { result.runs[at] == Run { ..run, library_identity: identity } }
  claim result.releases == @releases.map(it => Release { ..it, library_identity: identity })
  claim result.reports == @reports.map(report => report.with_identity(identity))

  Backup {
    library: @library.with_identity(identity),
    runs: @runs.map(run => Run { ..run, library_identity: identity }),
    releases: @releases.map(it => Release { ..it, library_identity: identity }),
    reports: @reports.map(report => report.with_identity(identity)),
  }
}

// The file with nothing left that would apply to the wrong variation or requirement. This has to
// come before `with_identity`, after which every result is the library's own.
pub fn Backup.settled(self) -> Backup {
  claim result.library == @library and result.reports == @reports
  claim result.runs.size == @runs.size
  claim every at, was in @runs { is_settled(result.runs[at], was, @library) }

  Backup {
    ..self,
    runs: @library.settled_runs(@runs),
    releases: @library.settled_releases(@releases, @runs),
  }
}

// The file may have been written by hand, so this refuses what the page would never have saved.
pub fn Backup.read(text: Str) -> Backup? {
  claim if result is some(opened) {
    every run in opened.runs {
      run.release is none or any release in opened.releases { release.id == run.release }
    }
  }

  backup = try json.try_decode<Backup>(text)
  are_ids_good = are_addresses(backup.runs.map(run => run.id))
    and are_addresses(backup.reports.map(report => report.id))
  are_cases_whole = backup.library.cases.all((_, case) => is_whole(case, backup.library))
  if are_ids_good and are_cases_whole and are_releases_whole(backup) and leaves_room(backup) {
    backup
  } else {
    none
  }
}

fn are_releases_whole(backup: Backup) -> Bool {
  ids = Set.of(backup.releases.map(release => release.id))
  ids.size == backup.releases.size
    and not backup.releases.any(release => unicode.trim(release.name).is_empty())
    and backup.runs.filter_map(run => run.release).all(id => ids.has(id))
    and backup.reports.all(report => ids.has(report.release))
}

fn are_addresses(ids: [Text]) -> Bool {
  Set.of(ids).size == ids.size and ids.all(id => fits_in_address(id))
}

fn fits_in_address(id: Str) -> Bool {
  not id.is_empty() and id.bytes.all(byte => byte is 'a'..='z' | '0'..='9' | '-')
}

// Whatever is added counts on from these numbers, which mustn't make it overflow.
fn leaves_room(backup: Backup) -> Bool {
  of_runs =
    backup.runs.flat_map(run => [run.number, Int(run.variation.case), Int(run.variation.row)])
  of_releases = backup.releases.flat_map(it => it.unticked.map(id => Int(id)) + [Int(it.id)])
  of_reports = backup.reports.map(report => report.number)
  (backup.library.next_ids() + of_runs + of_releases + of_reports).all(
    number => number < Int.max_value() / 2
  )
}

fn is_whole(case: Case, library: Library) -> Bool {
  not case.steps(library.groups).is_empty() and not case.rows.is_empty()
}
