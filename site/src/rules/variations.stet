// Where each variation stands today, and what that means for the requirements.
import json { Json }
import ./cases { Case, Groups }
import ./ids { CaseId, ReleaseId, RequirementId, VariationId }
import ./library { Library }
import ./releases { Release, retest_in }
import ./runs { Run, latest_of, latest_runs }
import ./steps { Step }

// The most urgent comes first.
pub table Status | label: Str | counted: Str {
  failed         | "Failed"   | "failed"
  stale          | "Stale"    | "stale"
  not_run        | "Not run"  | "not run"
  retest         | "Retest"   | "to retest"
  passed         | "Passed"   | "passed"
}

pub Status is Json

pub const counting_order: List<Status> = [:passed, :retest, :stale, :failed, :not_run]

// The most urgent comes first.
pub table Proof | label: Str {
  failing       | "Failing"
  stale         | "Stale"
  untested      | "Not proven yet"
  uncovered     | "No cases"
  proven        | "Proven"
}

pub Proof is Json

pub data Variation {
  key id: VariationId,
  title: Text,
  label: Text,
  covers: List<RequirementId>,
  steps: List<Step>,
  missing_values: List<Text>,
  latest: Run?,
  // The release that its pass has to be from, or none if an earlier one carries over.
  retest_in: ReleaseId?,
}

pub fn Variation.caption(self) -> Text { "{@id.code()} {@label}".trim() }

pub fn Variation.status(self) -> Status {
  claim (result == :stale) == (@latest is some(run) and run.steps != @steps)
  claim (result == :passed) == @has_current_pass()
  claim (result is :passed | :retest) == @has_passed_as_worded()
  claim (result == :not_run) == (@latest is none)

  run = @latest else return :not_run
  if run.steps != @steps { return :stale }
  match run.outcome {
    :passed => if run.needs_retest(@retest_in) { :retest } else { :passed }
    :failed(_) => :failed
  }
}

spec fn Variation.has_current_pass(self) -> Bool {
  @has_passed_as_worded() and (@retest_in is none or @latest?.release == @retest_in)
}

spec fn Variation.has_passed_as_worded(self) -> Bool {
  @latest is some(run) and run.outcome == :passed and run.steps == @steps
}

// Every variation in the library, with today's wording and its latest run.
pub fn survey(library: Library, runs: [Run], current: Release?) -> List<Variation> {
  claim every found in result {
    library.cases.get(found.id.case) is some(case)
      and found.is_of(case, library.groups)
      and found.latest == latest_of(found.id, runs)
      and found.retest_in == retest_in(found.id.case, library, current)
  }

  claim every id, case in library.cases { has_rows(result, id, case) }

  latest = latest_runs(runs)
  var all = List<Variation>()
  for case_id, each_case in library.cases {
    all.append(
      expand(case_id, each_case, library.groups, latest, retest_in(case_id, library, current))
    )
  }

  all
}

fn expand(
  case_id: CaseId,
  case: Case,
  groups: Groups,
  latest: Map<VariationId, Run>,
  wanted: ReleaseId?,
) -> List<Variation> {
  claim every found in result {
    found.id.case == case_id
      and found.is_of(case, groups)
      and found.latest == latest.get(found.id)
      and found.retest_in == wanted
  }

  claim has_rows(result, case_id, case)

  steps = case.steps(groups)
  var all = List<Variation>()
  for row_id, row in case.rows {
    invariant every done, _ in case.rows {
      _rest.has(done) or all.any(found => found.id.row == done)
    }

    id = VariationId { case: case_id, row: row_id }
    all.push(Variation {
      id,
      title: case.title,
      label: row.label(steps),
      covers: case.covers,
      steps: case.wording(row, groups),
      missing_values: row.missing_values(steps),
      latest: latest.get(id),
      retest_in: wanted,
    })
  }

  all
}

spec fn Variation.is_of(self, case: Case, groups: Groups) -> Bool {
  case.rows.get(@id.row) is some(row)
    and @steps == case.wording(row, groups)
    and @covers == case.covers
}

spec fn has_rows(variations: [Variation], id: CaseId, case: Case) -> Bool {
  every row, _ in case.rows {
    variations.any(found => found.id.case == id and found.id.row == row)
  }
}

pub fn of_case(id: CaseId, variations: [Variation]) -> List<Variation> {
  variations.filter(variation => variation.id.case == id)
}

// The statuses whose filters list a case that has these variations, the most urgent first.
pub fn listed_under(variations: [Variation]) -> List<Status> {
  claim every status: Status {
    result.has(status)
      == if status == :passed {
        every variation in variations { variation.status() == :passed }
      } else {
        any variation in variations { variation.status() == status }
      }
  }

  found = variations.map(it => it.status())
  open = Status.all.filter(status => status != :passed and found.has(status))
  if open.is_empty() { [:passed] } else { open }
}

pub fn covering(id: RequirementId, variations: [Variation]) -> List<Variation> {
  variations.filter(variation => variation.covers.has(id))
}

pub fn proof_of(id: RequirementId, variations: [Variation]) -> Proof {
  claim (result == :proven)
    == ((any variation in variations { variation.covers.has(id) })
      and every variation in variations {
        if variation.covers.has(id) { variation.has_current_pass() }
      })

  claim (result == :uncovered) == not any variation in variations { variation.covers.has(id) }
  claim (result == :failing) == has_evidence(id, variations, :failed)
  claim (result == :stale) == (result != :failing and has_evidence(id, variations, :stale))

  statuses = covering(id, variations).map(variation => variation.status())
  if statuses.is_empty() { return :uncovered }
  if statuses.has(:failed) { return :failing }
  if statuses.has(:stale) { return :stale }
  if statuses.has(:not_run) or statuses.has(:retest) { :untested } else { :proven }
}

spec fn has_evidence(id: RequirementId, variations: [Variation], status: Status) -> Bool {
  any variation in variations { variation.covers.has(id) and variation.status() == status }
}

// Those that are stale, that failed, that have never been run, or that are to be retested.
pub fn needing_a_run(variations: [Variation]) -> List<Variation> {
  claim every due in result { variations.has(due) and not due.has_current_pass() }
  claim every variation in variations { variation.has_current_pass() or result.has(variation) }

  variations.filter(variation => variation.status() != :passed)
}

// The harm to rule out is a release that relies on steps which nobody has seen pass. This says so
// from the library's side, so it would also catch a variation that the survey left out.
pub proof fn nothing_is_proven_on_old_evidence(
  library: Library,
  runs: [Run],
  current: Release?,
  id: RequirementId,
  variation: VariationId,
) {
  claim if survey(library, runs, current) returns all
      and proof_of(id, all) == :proven
      and library.cases.get(variation.case) is some(case)
      and case.covers.has(id)
      and case.rows.has(variation.row) {
    latest_of(variation, runs) is some(run)
      and run.outcome == :passed
      and library.wording(variation) == run.steps
      // If the requirement is ticked, the pass is from a sheet of the current release too.
      and if current is some(release)
          and library.requirements.has(id)
          and not release.unticked.has(id) {
            run.release == release.id
          }
  }
}

// Whichever release is current, and whatever it ticks, the same variations are stale or have
// failed.
pub proof fn a_release_hides_nothing(
  library: Library,
  runs: [Run],
  before: Release?,
  after: Release?,
) {
  claim if survey(library, runs, before) returns were and survey(library, runs, after) returns are {
    every was in were {
      (any now in are { now.id == was.id }) and every now in are {
        if now.id == was.id {
          now.latest == was.latest
            and (now.status() == :stale) == (was.status() == :stale)
            and (now.status() == :failed) == (was.status() == :failed)
        }
      }
    }
  }
}
