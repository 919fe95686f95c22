// A round is a gathered list of variations, which a tester works through one attempt at a time.
import json { Json }
import ./ids { ReleaseId, VariationId, is_later }
import ./library { Library }
import ./releases { Release, listed, was_taken_back }
import ./runs { Outcome, Run, latest_of, latest_runs, next_number }
import ./steps { Step, reads_the_same }
import ./variations { Variation }

pub data Round {
  gathered: List<VariationId> = [],

  // Runs from this number on were recorded after the round was gathered.
  first_number: Int = 1,
}

pub Round is Json

pub fn Round.of(variations: [Variation], runs: [Run]) -> Round {
  claim result.gathered == variations.map(variation => variation.id)
  claim every run in runs { run.number < result.first_number }

  Round { gathered: variations.map(variation => variation.id), first_number: next_number(runs) }
}

// The gathered variations as they are now, without any that have been deleted.
pub fn Round.members(self, variations: [Variation]) -> List<Variation> {
  claim every member in result { variations.has(member) and @gathered.has(member.id) }
  claim every variation in variations {
    if @gathered.has(variation.id) { result.has(variation) }
  }

  ids = Set.of(@gathered)
  variations.filter(variation => ids.has(variation.id))
}

// A variation that's reworded after its turn, or that a release wants retested, has to be run
// again.
pub fn Round.is_done(self, variation: Variation) -> Bool {
  claim result
    == (variation.latest is some(latest)
      and latest.number >= @first_number
      and reads_the_same(latest.steps, variation.steps)
      and variation.status() != :retest)

  // A tester is never told that something is done while it's stale, to retest, or has never been
  // run.
  claim if result { variation.status() is :passed | :failed }

  variation.latest is some(run)
    and run.number >= @first_number
    and run.steps == variation.steps
    and not run.needs_retest(variation.retest_in)
}

// The next one that's waiting, going round to the top after the last.
pub fn Round.next_after(self, id: VariationId, members: [Variation]) -> VariationId? {
  at = try members.find_where(member => member.id == id)
  (members[at + 1..] + members[..at]).first_where(member => not @is_done(member))?.id
}

// The sheet that a tester follows. Its steps and its release are fixed when it's begun, so nothing
// that happens meanwhile can slip into the result.
pub type Attempt {
  pub readonly library_identity: Text = "",
  pub readonly release: ReleaseId? = none,
  pub readonly variation: VariationId,
  pub readonly title: Text,
  pub readonly label: Text,
  pub readonly steps: List<Step>,
  pub readonly ticked: Size = 0,
  pub note: Text = "",
}
  claim @ticked <= @steps.size
  claim every method { @steps == old @steps and @release == old @release }
  claim every method {
    @variation == old @variation and @library_identity == old @library_identity
  }

pub Attempt is Json

pub fn Attempt.begin(library: Library, id: VariationId, release: ReleaseId?) -> Attempt? {
  claim (result is none) == not library.has(id)
  claim if result is some(attempt) {
    attempt.is_from(library) and attempt.variation == id and library.wording(id) == attempt.steps
  }

  claim if result is some(attempt) { attempt.release == release }

  case = try library.cases.get(id.case)
  row = try case.rows.get(id.row)
  Attempt {
    library_identity: library.identity,
    release,
    variation: id,
    title: case.title,
    label: row.label(case.steps(library.groups)),
    steps: case.wording(row, library.groups),
  }
}

pub fn Attempt.is_from(self, library: Library) -> Bool { library.is_exactly(@library_identity) }

// Steps are followed in order, so the ticked ones are always the first `count`.
pub fn Attempt.tick_first(edit self, count: Int) { @ticked = count.clamp(0, @steps.size) }

pub fn Attempt.is_complete(self) -> Bool { @ticked == @steps.size }
pub fn Attempt.is_begun(self) -> Bool { @ticked > 0 or not @note.is_empty() }

// Its release has been taken back, and it mustn't pass for a sheet of the one that's current. With
// no release left, there's none that it could pass for.
pub fn Attempt.is_stranded(self, all_releases: [Release]) -> Bool {
  claim result
    == (was_taken_back(@release, all_releases)
      and any release in all_releases { not release.is_taken_back })

  was_taken_back(@release, all_releases) and not listed(all_releases).is_empty()
}

// All that a result needs beyond its sheet. `id` is the one to give it.
pub data Verdict { id: Text, outcome: Outcome, tester: Text, at: Moment }

// There's no result if the library has been replaced, since its id would mean another variation.
// Nor is there for a sheet that's stranded.
pub fn Attempt.finish(
  self,
  verdict: Verdict,
  library: Library,
  earlier: [Run] = [],
  all_releases: [Release] = [],
) -> Run? {
  claim (result is none) == (@library_identity != library.identity or @is_stranded(all_releases))
  claim if result is some(run) {
    @is_copied_in(run, verdict, library) and every other in earlier { other.number < run.number }
  }

  // No result brings back a release that has gone, or counts for one that its sheet wasn't in.
  claim if result is some(run) {
    run.release == (if was_taken_back(@release, all_releases) { none } else { @release })
      and not was_taken_back(run.release, all_releases)
      and (run.release == @release or listed(all_releases).is_empty())
  }

  // Recording a result never makes a variation stale that had a result of today's wording.
  claim if result is some(run)
      and latest_of(@variation, earlier) is some(was)
      and library.wording(@variation) == was.steps {
    latest_of(@variation, earlier + [run])?.steps == was.steps
  }

  // It never takes over from a later release.
  spec is_late = any other in earlier {
    other.variation == @variation and is_later(other.release, @release)
  }

  claim if result is some(run) and is_late {
    latest_of(@variation, earlier + [run]) == latest_of(@variation, earlier)
  }

  // Any other run takes over: one of today's wording, or one with no such result before it.
  claim if result is some(run)
      and not is_late
      and (library.wording(@variation) == @steps
        or not (latest_of(@variation, earlier) is some(was)
          and library.wording(@variation) == was.steps)) {
    latest_of(@variation, earlier + [run]) == run
  }

  if not @is_from(library) or @is_stranded(all_releases) { return none }
  Run {
    id: verdict.id,
    number: next_number(earlier),
    library_identity: @library_identity,
    release: if was_taken_back(@release, all_releases) { none } else { @release },
    variation: @variation,
    origin: library.variation_origin(@variation),
    title: @title,
    label: @label,
    steps: @steps,
    outcome: verdict.outcome,
    note: @note.trim(),
    tester: verdict.tester.trim(),
    at: verdict.at,
    was_overtaken: @is_overtaken(library, earlier),
  }
}

// Its variation has a result from a later release, or has other wording now and a result of that.
fn Attempt.is_overtaken(self, library: Library, earlier: [Run]) -> Bool {
  today = library.wording(@variation)
  has_current_result =
    latest_runs(earlier).get(@variation) is some(latest) and today == latest.steps
  has_later_result =
    earlier.any(other => other.variation == @variation and is_later(other.release, @release))
  has_later_result or (has_current_result and today != @steps)
}

// The fields that a result only copies, from its sheet, its verdict and its library.
spec fn Attempt.is_copied_in(self, run: Run, verdict: Verdict, library: Library) -> Bool {
  (run.variation, run.title, run.label) == (@variation, @title, @label)
    and run.steps == @steps
    and run.note == @note.trim()
    and (run.id, run.outcome, run.at) == (verdict.id, verdict.outcome, verdict.at)
    and run.tester == verdict.tester.trim()
    and run.library_identity == library.identity
    and run.origin == library.variation_origin(@variation)
}
