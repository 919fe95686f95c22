// What stood when a release was signed off. A report has its own copy of all that it shows, and
// nothing here changes one.
import json { Json }
import unicode
import ./ids { ReleaseId, RequirementId, VariationId }
import ./library { Library }
import ./releases { Release, current_of, name_of }
import ./runs { Outcome, Run }
import ./steps { Step }
import ./variations { Proof, Status, Variation, proof_of }

pub data ReportedRequirement {
  id: RequirementId,
  title: Text,
  detail: Text,
  state: Proof,
  was_ticked: Bool,
}

pub ReportedRequirement is Json

pub data ReportedResult {
  outcome: Outcome,
  release_name: Text?,
  is_carried_over: Bool,
  tester: Text,
  at: Moment,
  note: Text,
  steps: List<Step>,
}

pub ReportedResult is Json

pub data ReportedVariation {
  id: VariationId,
  title: Text,
  label: Text,
  covers: List<RequirementId>,
  status: Status,
  latest: ReportedResult?,
}

pub ReportedVariation is Json

pub type Report {
  pub readonly id: Text,
  // Reports are ordered by this, and not by the clock.
  pub readonly number: Int,
  pub readonly library_identity: Text,
  pub readonly release: ReleaseId,
  pub readonly release_name: Text,
  pub readonly signer: Text,
  pub readonly at: Moment,
  pub readonly comment: Text,
  pub readonly requirements: List<ReportedRequirement>,
  // Each is here once, however many requirements it covers.
  pub readonly variations: List<ReportedVariation>,
}

pub Report is Json

pub data Signature { release: ReleaseId, signer: Text, comment: Text, at: Moment }

// `sign` gives the first three. The rest are about the browser's storage, and signing.stet gives
// those.
pub table SigningRefusal | message: Str {
  not_current            | "This is no longer the current release, so nothing was saved."
  no_signer              | "Give your name to sign off."
  no_comment             | "Not everything is proven and passed, so add a comment."
  outdated               | "Another tab has saved a library, so this one can't be signed off. Download it from Your data, and then reload."
  incomplete             | "What's shown is incomplete, so it can't be signed off."
  stand_in               | "The saved library can't be read, so this can't be signed off. Replace everything, or discard its text, first."
}

pub fn needs_comment(library: Library, variations: [Variation]) -> Bool {
  claim result
    == not ((every id, _ in library.requirements { proof_of(id, variations) == :proven })
      and every variation in variations { variation.status() == :passed })

  library.requirements.any((id, _) => proof_of(id, variations) != :proven)
    or variations.any(variation => variation.status() != :passed)
}

pub fn sign(
  signature: Signature,
  library: Library,
  variations: [Variation],
  releases: [Release],
  id: Str,
  number: Int,
) -> Report fails SigningRefusal {
  claim succeeds
    == (current_of(releases)?.id == signature.release
      and unicode.trim(signature.signer) != ""
      and (unicode.trim(signature.comment) != "" or not needs_comment(library, variations)))

  claim if succeeds {
    result.signer == unicode.trim(signature.signer)
      and result.comment == unicode.trim(signature.comment)
      and result.at == signature.at
      and result.release == signature.release
      and result.release_name == current_of(releases)?.name
  }

  claim if succeeds {
    result.requirements.size == library.requirements.size
      and every wanted, requirement in library.requirements {
        result.requirements.has(ReportedRequirement {
          id: wanted,
          title: requirement.title,
          detail: requirement.detail,
          state: proof_of(wanted, variations),
          was_ticked: not (current_of(releases) is some(it) and it.unticked.has(wanted)),
        })
      }
  }

  claim if succeeds {
    result.variations.size == variations.size and every at, variation in variations {
      result.variations[at].shows(variation, signature.release, releases)
    }
  }

  current = current_of(releases) else fail SigningRefusal.not_current
  if current.id != signature.release { fail SigningRefusal.not_current }
  (signer, comment) = (unicode.trim(signature.signer), unicode.trim(signature.comment))
  if signer.is_empty() { fail SigningRefusal.no_signer }
  if comment.is_empty() and needs_comment(library, variations) { fail SigningRefusal.no_comment }
  Report {
    id,
    number,
    library_identity: library.identity,
    release: current.id,
    release_name: current.name,
    signer,
    at: signature.at,
    comment,
    requirements: library.requirements.map((covered, requirement) => ReportedRequirement {
      id: covered,
      title: requirement.title,
      detail: requirement.detail,
      state: proof_of(covered, variations),
      was_ticked: current.is_ticked(covered),
    }),
    variations: variations.map(variation => reported(variation, current.id, releases)),
  }
}

fn reported(variation: Variation, current: ReleaseId, releases: [Release]) -> ReportedVariation {
  status = variation.status()
  ReportedVariation {
    id: variation.id,
    title: variation.title,
    label: variation.label,
    covers: variation.covers,
    status,
    latest: variation.latest.map(run => ReportedResult {
      outcome: run.outcome,
      release_name: name_of(run.release, releases),
      is_carried_over: status == :passed and run.release != current,
      tester: run.tester,
      at: run.at,
      note: run.note,
      steps: run.steps,
    }),
  }
}

spec fn ReportedVariation.shows(
  self,
  variation: Variation,
  current: ReleaseId,
  releases: [Release],
) -> Bool {
  (@id, @title, @label) == (variation.id, variation.title, variation.label)
    and @covers == variation.covers
    and @status == variation.status()
    and if variation.latest is some(run) {
      @latest is some(shown)
        and (shown.outcome, shown.tester, shown.at, shown.note)
          == (run.outcome, run.tester, run.at, run.note)
        and shown.steps == run.steps
        and shown.release_name == name_of(run.release, releases)
        and shown.is_carried_over == (@status == :passed and run.release != current)
    } else {
      @latest is none
    }
}

pub fn Report.with_identity(self, identity: Str) -> Report {
  Report { ..self, library_identity: identity }
}

pub fn Report.count(self, status: Status) -> Int { @variations.count(it => it.status == status) }
pub fn Report.count_proven(self) -> Int { @requirements.count(it => it.state == :proven) }

pub fn Report.count_carried_over(self) -> Int {
  @variations.count(it => it.latest?.is_carried_over == true)
}

// A requirement and its variations, or else those that cover nothing.
pub data Section { requirement: ReportedRequirement?, variations: List<ReportedVariation> }

// What isn't proven comes first.
pub fn Report.sections(self) -> List<Section> {
  claim every requirement in @requirements { result.has(@section(requirement)) }
  claim result.has(@section(none)) or @section(none).variations.is_empty()
  claim every later in 0..result.size {
    every earlier in 0..later {
      result[later].is_all_good() or not result[earlier].is_all_good()
    }
  }

  var sections = @requirements.sorted_by(it => Int(it.state)).map(it => @section(it))
  loose = @section(none)
  if not loose.variations.is_empty() { sections.push(loose) }
  sections.filter(it => not it.is_all_good()) + sections.filter(it => it.is_all_good())
}

fn Report.section(self, heading: ReportedRequirement?) -> Section {
  claim result.requirement == heading
  claim every variation in result.variations {
    @variations.has(variation) and @belongs_under(heading, variation)
  }

  claim every variation in @variations {
    if @belongs_under(heading, variation) { result.variations.has(variation) }
  }

  listed = if heading is some(requirement) {
    @variations.filter(it => it.covers.has(requirement.id))
  } else {
    @variations.filter(it => not @requirements.any(requirement => it.covers.has(requirement.id)))
  }

  Section { requirement: heading, variations: listed.sorted_by(it => Int(it.status)) }
}

spec fn Report.belongs_under(
  self,
  heading: ReportedRequirement?,
  variation: ReportedVariation,
) -> Bool {
  if heading is some(requirement) {
    variation.covers.has(requirement.id)
  } else {
    every requirement in @requirements { not variation.covers.has(requirement.id) }
  }
}

fn Section.is_all_good(self) -> Bool {
  if @requirement is some(requirement) {
    requirement.state == :proven
  } else {
    @variations.all(it => it.status == :passed)
  }
}
