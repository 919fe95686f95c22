// What an edit does to the variations, which can be worked out before it's saved.
import ./ids { ReleaseId, RequirementId, VariationId }
import ./library { Library }
import ./releases { Release, retest_in }
import ./steps { Step }
import ./variations { Status, Variation, proof_of }

// `wording` is the variation's new one, or none if the edit removes it. `retest_in` is new too,
// since an edit can also change what a case covers.
pub data Rewording {
  key id: VariationId,
  before: Variation,
  wording: List<Step>?,
  retest_in: ReleaseId?,
}

// Exactly the variations whose wording is different in `edited`.
pub fn rewordings(variations: [Variation], edited: Library, current: Release?) -> List<Rewording> {
  claim every found in result {
    variations.has(found.before)
      and found.id == found.before.id
      and found.wording == edited.wording(found.before.id)
      and found.retest_in == retest_in(found.id.case, edited, current)
      and found.wording != found.before.steps
  }

  claim every variation in variations {
    edited.wording(variation.id) == variation.steps
      or result.any(found => found.before == variation)
  }

  var changed = List<Rewording>()
  for before in variations {
    wording = edited.wording(before.id)
    if wording != before.steps {
      changed.push(Rewording {
        id: before.id,
        before,
        wording,
        retest_in: retest_in(before.id.case, edited, current),
      })
    }
  }

  changed
}

pub fn Rewording.status_after(self) -> Status? {
  Variation { ..@before, steps: try @wording, retest_in: @retest_in }.status()
}

pub fn Rewording.loses_pass(self) -> Bool {
  claim result
    == (@was_passed_as(@before.steps) and @wording is some(steps) and steps != @before.steps)

  @before.status() is :passed | :retest and @status_after() == :stale
}

pub fn Rewording.regains_pass(self) -> Bool {
  claim result
    == (@wording is some(steps)
      and @was_passed_as(steps)
      and (@retest_in is none or @before.latest?.release == @retest_in))

  @status_after() == :passed
}

spec fn Rewording.was_passed_as(self, steps: [Step]) -> Bool {
  @before.latest is some(run) and run.outcome == :passed and run.steps == steps
}

pub fn loses_proof(id: RequirementId, before: [Variation], after: [Variation]) -> Bool {
  proof_of(id, before) == :proven and proof_of(id, after) != :proven
}
