// The recorded results of running variations.
import json { Json }
import ./ids { ReleaseId, VariationId }
import ./library { Library }
import ./releases { Release, retest_in }
import ./steps { Step, reads_the_same }

// Steps count from 1.
pub type Outcome = passed | failed(step: Int)
pub Outcome is Json

pub fn Outcome.words(self) -> Text {
  match self {
    :passed => "Passed"
    :failed(step) => "Failed at step {step}"
  }
}

// A run has its own copy of all that it shows, so nothing that happens to the library can alter it.
pub data Run {
  key id: Text,
  // Runs are ordered by this, and not by the clock, which may have been wrong.
  number: Int,
  // ownership.stet explains this and `origin`.
  library_identity: Text = "",
  // The release that was current when its sheet opened, if any, unless that was taken back.
  release: ReleaseId? = none,
  variation: VariationId,
  origin: Text = "",
  title: Text,
  label: Text,
  steps: List<Step>,
  outcome: Outcome,
  note: Text = "",
  tester: Text = "",
  at: Moment,
  // By the time that it was finished, its variation had other wording and a result of that, or a
  // result from a later release. It's kept for the record, and doesn't take that result's place.
  was_overtaken: Bool = false,
}

pub Run is Json

// Staleness is never stored. So a run counts again if its wording is put back.
pub fn Run.is_stale(self, library: Library) -> Bool {
  claim result == (library.wording(@variation) is some(today) and not reads_the_same(today, @steps))

  library.wording(@variation) is some(wording) and wording != @steps
}

// Nor is this stored, so a pass counts again if its requirements are unticked.
pub fn Run.needs_retest(self, wanted: ReleaseId?) -> Bool {
  @outcome == :passed and wanted is not none and @release != wanted
}

pub table Standing | label: Str   | reason: Str {
  counts           | "Counts"     | "This is its variation's latest result, and the wording is the same today."
  retest           | "Retest"     | "The wording is the same today, but the current release needs a pass of its own."
  stale            | "Stale"      | "The wording has changed since, so this result no longer counts."
  superseded       | "Superseded" | "The wording is the same today, but another result has taken its place."
  retired          | "Retired"    | "Its variation has been deleted. The result is kept for the record."
}

pub fn Run.standing(
  self,
  library: Library,
  latest: Map<VariationId, Run>,
  current: Release?,
) -> Standing {
  spec is_current = library.wording(@variation) is some(today) and reads_the_same(today, @steps)
  claim (result == :retired) == (library.wording(@variation) is none)
  claim (result is :counts | :retest) == (is_current and latest.get(@variation)?.id == @id)
  claim if result is :counts | :retest {
    (result == :retest)
      == (@outcome == :passed
        and retest_in(@variation.case, library, current) is some(wanted)
        and @release != wanted)
  }

  claim (result == :superseded) == (is_current and latest.get(@variation)?.id != @id)

  if library.wording(@variation) is none { return :retired }
  if @is_stale(library) { return :stale }
  if latest.get(@variation)?.id != @id { return :superseded }
  if @needs_retest(retest_in(@variation.case, library, current)) { :retest } else { :counts }
}

// Two tabs may give out the same number. A failure then goes last, so that it's the one that
// counts.
pub fn oldest_first(runs: [Run]) -> List<Run> {
  claim is_permutation(result, runs)
  claim every i in 1..result.size { result[i - 1].number <= result[i].number }
  claim every later in 0..result.size {
    every earlier in 0..later { not result[earlier].outranks(result[later]) }
  }

  runs.sorted_by(run => (run.number, run.outcome is not :passed))
}

spec fn Run.outranks(self, other: Run) -> Bool {
  @number > other.number
    or (@number == other.number and @outcome != :passed and other.outcome == :passed)
}

pub fn next_number(runs: [Run]) -> Int {
  claim every run in runs { run.number < result }

  (runs.max_by(run => run.number)?.number else 0) + 1
}

// The last of each variation's runs that wasn't overtaken.
pub fn latest_runs(runs: [Run]) -> Map<VariationId, Run> {
  claim every id: VariationId { result.get(id) == latest_of(id, runs) }

  var latest = Map<VariationId, Run>()
  for run in runs {
    if not run.was_overtaken { latest[run.variation] = run }
  }

  latest
}

pub spec fn latest_of(id: VariationId, runs: [Run]) -> Run? {
  last = try runs.last()
  if last.variation == id and not last.was_overtaken {
    last
  } else {
    latest_of(id, runs[..runs.size - 1])
  }
}

// However the browser lists the runs, an old pass never hides a later failure.
pub proof fn the_newest_run_counts(id: VariationId, runs: [Run], other: Run) {
  require runs.has(other) and other.variation == id and not other.was_overtaken

  claim if oldest_first(runs) returns sorted {
    latest_of(id, sorted) is some(run)
      and runs.has(run)
      and run.variation == id
      and not other.outranks(run)
  }

  if oldest_first(runs) returns sorted { latest_is_last(id, sorted) }
}

proof fn latest_is_last(id: VariationId, runs: [Run]) {
  claim every at, run in runs {
    if run.variation == id and not run.was_overtaken {
      any last in at..runs.size {
        latest_of(id, runs) == runs[last] and runs[last].variation == id
      }
    }
  }

  if runs.size > 0 { latest_is_last(id, runs[..runs.size - 1]) }
}
