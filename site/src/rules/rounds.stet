// A round is a gathered list of variations, which a tester works through one attempt at a time.
import json { Json }
import ./ids { VariationId }
import ./runs { Outcome, Run, next_number }
import ./steps { Step, reads_the_same }
import ./variations { Variation }

pub data Round {
  gathered: List<VariationId> = [],

  // Runs from this number on were recorded after the round was gathered.
  first_number: Int = 1,
}

pub Round is Json

pub fn Round.of(variations: [Variation], runs: [Run]) -> Round {
  claim result.gathered == variations.map(variation => variation.id)
  claim every run in runs { run.number < result.first_number }

  Round { gathered: variations.map(variation => variation.id), first_number: next_number(runs) }
}

// The gathered variations as they are now, without any that have been deleted.
pub fn Round.members(self, variations: [Variation]) -> List<Variation> {
  claim every member in result { variations.has(member) and @gathered.has(member.id) }
  claim every variation in variations {
    if @gathered.has(variation.id) { result.has(variation) }
  }

  ids = Set.of(@gathered)
  variations.filter(variation => ids.has(variation.id))
}

// A variation that's reworded after its turn has to be run again.
pub fn Round.is_done(self, variation: Variation) -> Bool {
  claim result
    == (variation.latest is some(latest)
      and latest.number >= @first_number
      and reads_the_same(latest.steps, variation.steps))

  // A tester is never told that something is done while it's stale, or has never been run.
  claim if result { variation.status() is :passed | :failed }

  variation.latest is some(run) and run.number >= @first_number and run.steps == variation.steps
}

// The next one that's waiting, going round to the top after the last.
pub fn Round.next_after(self, id: VariationId, members: [Variation]) -> VariationId? {
  at = try members.find_where(member => member.id == id)
  (members[at + 1..] + members[..at]).first_where(member => not @is_done(member))?.id
}

// The sheet that a tester follows. Its steps are fixed when it's begun, so an edit that's made
// meanwhile can't slip into the result.
pub type Attempt {
  pub readonly variation: VariationId,
  pub readonly title: Text,
  pub readonly label: Text,
  pub readonly steps: List<Step>,
  pub readonly ticked: Size = 0,
  pub note: Text = "",
}
  claim @ticked <= @steps.size
  claim every method { @steps == old @steps }

pub Attempt is Json

pub fn Attempt.new(variation: Variation) -> Attempt {
  claim result.variation == variation.id and result.steps == variation.steps

  Attempt {
    variation: variation.id,
    title: variation.title,
    label: variation.label,
    steps: variation.steps,
  }
}

// Steps are followed in order, so the ticked ones are always the first `count`.
pub fn Attempt.tick_first(edit self, count: Int) { @ticked = count.clamp(0, @steps.size) }

pub fn Attempt.is_complete(self) -> Bool { @ticked == @steps.size }
pub fn Attempt.is_begun(self) -> Bool { @ticked > 0 or not @note.is_empty() }

pub fn Attempt.finish(
  self,
  outcome: Outcome,
  id: Str,
  tester: Str,
  at: Moment,
  earlier: [Run],
) -> Run {
  claim result.variation == @variation and result.steps == @steps and result.outcome == outcome
  claim every run in earlier { run.number < result.number }

  Run {
    id,
    number: next_number(earlier),
    variation: @variation,
    title: @title,
    label: @label,
    steps: @steps,
    outcome,
    note: @note.trim(),
    tester: tester.trim(),
    at,
  }
}
