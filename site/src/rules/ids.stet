// One library never gives out an id twice. The claims that say so are on Library,
// `Library.undone_to` and `Library.reserve`. Two libraries can give out the same id, and
// ownership.stet keeps those apart.
import json { Json }

pub type RequirementId = distinct Int
pub type GroupId = distinct Int
pub type CaseId = distinct Int
pub type RowId = distinct Int

// A later release has a greater id.
pub type ReleaseId = distinct Int

// A variation is a case together with one row of its table.
pub data VariationId { case: CaseId, row: RowId }
pub VariationId is Json

// None stands for the time before the first release.
pub fn is_later(release: ReleaseId?, than: ReleaseId?) -> Bool {
  claim if release is none { not result } else if than is none { result }
  claim if release is some(one) and than is some(other) { result == (Int(one) > Int(other)) }

  release is some(later) and not (than is some(earlier) and Int(later) <= Int(earlier))
}

pub fn RequirementId.code(self) -> Text { "R-{Int(self)}" }
pub fn CaseId.code(self) -> Text { "TC-{Int(self)}" }
pub fn VariationId.code(self) -> Text { "{@case.code()}.{Int(@row)}" }
