// The requirements, shared groups and cases, and every way in which they can change.
import json { Json }
import ./cases { Case, Group, Groups, has_own_copy, ignores_other_groups }
import ./ids { CaseId, GroupId, RequirementId, VariationId }
import ./ownership_spec { is_settled }
import ./releases { Release }
import ./reports { Report }
import ./runs { Run }
import ./steps { Step }
import ./wording_spec { is_wording_of, written_out }

part ownership

pub data Requirement { title: Text, detail: Text = "" }
pub Requirement is Json

// These only come about when another tab deletes something while it's being edited.
pub table Refusal | message: Str {
  deleted         | "This has been deleted since you opened it."
  unknown_group   | "One of this case's shared groups has been deleted."
}

pub type Library {
  // ownership.stet explains this and `origins`.
  pub readonly identity: Text = "",
  pub readonly requirements: Map<RequirementId, Requirement> = Map(),
  pub readonly groups: Groups = Map(),
  pub readonly cases: Map<CaseId, Case> = Map(),
  next_requirement: Int = 1,
  next_group: Int = 1,
  pub readonly next_case: Int = 1,
  origins: Origins = Origins {},
}
  // No case is ever left pointing at a group that has gone.
  // allow(slow-guard): it looks at each part of each case just once.
  claim every _, case in @cases { case.has_its_groups(@groups) }
  claim every id, _ in @requirements { Int(id) < @next_requirement }
  claim every id, _ in @groups { Int(id) < @next_group }
  claim every id, _ in @cases { Int(id) < @next_case }
  claim every method { @identity == old @identity }
  claim every method except [note_origins] { identical(@origins, old @origins) }
  // No edit frees a variation's id, or gives a new variation one that was given out before.
  claim every method {
    every id: VariationId {
      if old @has_given_out(id) { @has_given_out(id) and (old @has(id) or not @has(id)) }
    }
  }

pub Library is Json

pub fn Library.new() -> Library { Library {} }

// All that it holds is the same, wherever that came from.
pub fn Library.has_contents_of(self, other: Library) -> Bool {
  @requirements == other.requirements
    and @groups == other.groups
    and @cases == other.cases
    and @next_ids() == other.next_ids()
}

pub fn Library.next_ids(self) -> List<Int> {
  @cases.map((_, case) => case.next_row) + [@next_requirement, @next_group, @next_case]
}

pub fn Library.has(self, id: VariationId) -> Bool {
  @cases.get(id.case) is some(case) and case.rows.has(id.row)
}

// A deleted case takes all of its rows' ids with it, since it can never get another row.
pub fn Library.has_given_out(self, id: VariationId) -> Bool {
  claim if @has(id) { result }
  claim if Int(id.case) == @next_case or @cases.get(id.case)?.next_row == Int(id.row) { not result }

  if @cases.get(id.case) is some(case) {
    Int(id.row) < case.next_row
  } else {
    Int(id.case) < @next_case
  }
}

// What a tester would follow today. It's none if the case or the row has been deleted.
pub fn Library.wording(self, id: VariationId) -> List<Step>? {
  claim if @cases.get(id.case) is some(its_case) and its_case.rows.get(id.row) is some(row) {
    result is some(wording)
      and is_wording_of(wording, written_out(its_case.parts, @groups), row.values)
  } else {
    result is none
  }

  case = try @cases.get(id.case)
  case.wording(try case.rows.get(id.row), @groups)
}

pub fn Library.count_users(self, id: GroupId) -> Int { @cases.count((_, case) => case.uses(id)) }

// A requirement that's lost, or a failing case that stops covering one, would make a release look
// safe without rewording anything. So each edit claims to leave the others alone.
pub spec fn Library.keeps_requirements(self, before: Library, but: RequirementId?) -> Bool {
  every id, was in before.requirements { id == but or @requirements.get(id) == was }
}

pub spec fn Library.keeps_cases(self, before: Library, but: CaseId?) -> Bool {
  every id, was in before.cases {
    id == but
      or (@cases.get(id) is some(now)
        and now.title == was.title
        and now.covers == was.covers
        and identical(now.rows, was.rows))
  }
}

pub fn Library.add_requirement(edit self, take requirement: Requirement) -> RequirementId {
  claim not (old @requirements).has(result) and @requirements.get(result) == old requirement
  claim @keeps_requirements(old self, but: none) and @keeps_cases(old self, but: none)
  claim every variation: VariationId { @wording(variation) == old @wording(variation) }

  // Nothing was written to test it, so no pass may count for it.
  claim every _, case in @cases { not case.covers.has(result) }

  while @cases.any((_, case) => case.covers.has(RequirementId(@next_requirement))) {
    @next_requirement += 1
  }

  id = RequirementId(@next_requirement)
  @requirements[id] = requirement
  @next_requirement += 1
  id
}

pub fn Library.change_requirement(edit self, id: RequirementId, take requirement: Requirement) {
  claim if succeeds { @requirements.get(id) == old requirement } else { not @requirements.has(id) }
  claim @keeps_requirements(old self, but: id) and @keeps_cases(old self, but: none)
  claim every variation: VariationId { @wording(variation) == old @wording(variation) }

  if not @requirements.has(id) { fail Refusal.deleted }
  @requirements[id] = requirement
}

pub fn Library.delete_requirement(edit self, id: RequirementId) {
  claim not @requirements.has(id)
  claim @keeps_requirements(old self, but: id) and @keeps_cases(old self, but: none)
  claim every variation: VariationId { @wording(variation) == old @wording(variation) }

  // The cases can go on naming it, since its id will never mean anything else.
  @requirements.retain((other, _) => other != id)
}

pub fn Library.add_group(edit self, take group: Group) -> GroupId {
  claim not (old @groups).has(result) and @groups.get(result) == old group
  claim @keeps_requirements(old self, but: none) and @keeps_cases(old self, but: none)
  claim every variation: VariationId { @wording(variation) == old @wording(variation) }

  id = GroupId(@next_group)
  @groups[id] = group
  @next_group += 1
  prove every _, case in @cases {
    written_out(case.parts, @groups) == written_out(case.parts, old @groups)
  } by {
    ignores_other_groups(case, old @groups, @groups)
  }

  id
}

pub fn Library.change_group(edit self, id: GroupId, group: Group) {
  spec is_only_renamed = (old @groups).get(id)?.steps == group.steps
  claim succeeds == (old @groups).has(id)
  claim if fails { identical(self, old self) } else { @groups.get(id) == group }
  claim @keeps_requirements(old self, but: none) and @keeps_cases(old self, but: none)
  claim every variation: VariationId {
    if @cases.get(variation.case) is some(case) and (is_only_renamed or not case.uses(id)) {
      @wording(variation) == old @wording(variation)
    }
  }

  if not @groups.has(id) { fail Refusal.deleted }
  @groups[id] = group
  prove every _, case in @cases {
    if is_only_renamed or not case.uses(id) {
      written_out(case.parts, @groups) == written_out(case.parts, old @groups)
    }
  } by {
    if is_only_renamed or not case.uses(id) { ignores_other_groups(case, old @groups, @groups) }
  }
}

// Copies the group's steps into every case that uses it, and only then removes it.
pub fn Library.delete_group(edit self, id: GroupId) {
  claim not @groups.has(id)
  claim @keeps_requirements(old self, but: none) and @keeps_cases(old self, but: none)
  claim every other, group in old @groups { other == id or @groups.get(other) == group }
  claim every case_id, case in old @cases {
    @cases.get(case_id) is some(now) and now.steps(@groups) == case.steps(old @groups)
  }

  claim every variation: VariationId { @wording(variation) == old @wording(variation) }

  @cases = with_copies(@cases, id, @groups)
  @remove_unused_group(id)
}

fn Library.remove_unused_group(edit self, id: GroupId) {
  proved require every _, case in @cases { not case.uses(id) }
  claim not @groups.has(id) and identical(@cases, old @cases)
  claim every other: GroupId {
    other == id or identical(@groups.get(other), (old @groups).get(other))
  }

  claim every _, case in @cases {
    written_out(case.parts, @groups) == written_out(case.parts, old @groups)
  }

  @groups.retain((other, _) => other != id)

  prove every _, case in @cases {
    written_out(case.parts, @groups) == written_out(case.parts, old @groups)
  } by {
    ignores_other_groups(case, old @groups, @groups)
  }
}

fn with_copies(cases: Map<CaseId, Case>, id: GroupId, groups: Groups) -> Map<CaseId, Case> {
  claim every key, _ in cases { result.has(key) }
  claim every key, now in result {
    cases.get(key) is some(was) and has_own_copy(now, was, id, groups)
  }

  var copied = Map<CaseId, Case>()
  for case_id, case in cases { copied[case_id] = case.with_copy_of(id, groups) }

  copied
}

pub fn Library.add_case(edit self, case: Case) -> CaseId {
  claim succeeds == case.has_its_groups(@groups)
  claim if fails { identical(self, old self) } else { @cases.get(result) == case }
  claim @keeps_requirements(old self, but: none) and @keeps_cases(old self, but: none)
  claim every variation: VariationId {
    old @wording(variation) is none or @wording(variation) == old @wording(variation)
  }

  if not case.has_its_groups(@groups) { fail Refusal.unknown_group }
  id = CaseId(@next_case)
  @cases[id] = case
  @next_case += 1
  id
}

pub fn Library.change_case(edit self, id: CaseId, case: Case) {
  proved require if @cases.get(id) is some(saved) { case.reuses_no_id(saved) }
  claim succeeds == ((old @cases).has(id) and case.has_its_groups(@groups))
  claim if fails { identical(self, old self) } else { @cases.get(id) == case }
  claim @keeps_requirements(old self, but: none) and @keeps_cases(old self, but: id)
  claim every variation: VariationId {
    variation.case == id or @wording(variation) == old @wording(variation)
  }

  // A variation isn't reworded by a new title, new requirements, or anything done to another row.
  claim every variation: VariationId {
    if (old @cases).get(id) is some(was)
        and was.parts == case.parts
        and identical(was.rows.get(variation.row)?.values, case.rows.get(variation.row)?.values) {
      @wording(variation) == old @wording(variation)
    }
  }

  if not @cases.has(id) { fail Refusal.deleted }
  if not case.has_its_groups(@groups) { fail Refusal.unknown_group }
  @cases[id] = case
}

pub fn Library.delete_case(edit self, id: CaseId) {
  claim not @cases.has(id)
  claim @keeps_requirements(old self, but: none) and @keeps_cases(old self, but: id)
  claim every variation: VariationId {
    variation.case == id or @wording(variation) == old @wording(variation)
  }

  @cases.retain((other, _) => other != id)
}

// Results are kept apart from the library, so they may name ids that it knows nothing of, as when
// it has been lost. This keeps those from any new variation.
pub fn Library.reserve(edit self, ids: [VariationId]) {
  claim every id in ids { @has_given_out(id) }
  claim @keeps_requirements(old self, but: none) and @keeps_cases(old self, but: none)
  claim every variation: VariationId { @wording(variation) == old @wording(variation) }

  for id in ids {
    invariant identical(@groups, old @groups)
    invariant every key: CaseId {
      if @cases.get(key) is some(now) {
        (old @cases).get(key) is some(was)
          and now.has_contents_of(was)
          and now.next_row >= was.next_row
      } else {
        not (old @cases).has(key)
      }
    }

    @next_case = max(@next_case, Int(id.case) + 1)
    if edit @cases.get(id.case) is some(case) { case.reserve_rows_below(Int(id.row) + 1) }
  }
}

// A release is kept apart too. This keeps the ids that it leaves unticked from any new requirement.
pub fn Library.reserve_requirements(edit self, ids: [RequirementId]) {
  claim every id in ids { Int(id) < @next_requirement }
  claim identical(self, Library { ..old self, next_requirement: @next_requirement })

  last = ids.max_by(id => Int(id)) else return
  @next_requirement = max(@next_requirement, Int(last) + 1)
}

// The library as it was `before` an edit, but with the ids that the edit gave out still taken.
pub fn Library.undone_to(self, before: Library) -> Library {
  claim result.identity == @identity and identical(result.origins, @origins)
  claim result.requirements == before.requirements and result.groups == before.groups
  claim result.keeps_cases(before, but: none)
  claim every variation: VariationId { result.wording(variation) == before.wording(variation) }

  // A case that comes back can have new rows again, from where it had got to.
  claim every id: VariationId {
    is_back = before.cases.has(id.case) and not @cases.has(id.case)
    if before.has_given_out(id) or (@has_given_out(id) and not is_back) { result.has_given_out(id) }
  }

  Library {
    identity: @identity,
    requirements: before.requirements,
    groups: before.groups,
    cases: with_rows_reserved(before.cases, @cases),
    next_requirement: max(@next_requirement, before.next_requirement),
    next_group: max(@next_group, before.next_group),
    next_case: max(@next_case, before.next_case),
    origins: @origins,
  }
}

fn with_rows_reserved(cases: Map<CaseId, Case>, later: Map<CaseId, Case>) -> Map<CaseId, Case> {
  claim every key, _ in cases { result.has(key) }
  claim every key, now in result {
    cases.get(key) is some(was)
      and now.has_contents_of(was)
      and now.next_row == max(was.next_row, later.get(key)?.next_row else was.next_row)
  }

  var reserved = Map<CaseId, Case>()
  for id, earlier in cases {
    var case = copy earlier
    if later.get(id) is some(edited) { case.reserve_rows_below(edited.next_row) }
    reserved[id] = case
  }

  reserved
}
