// A test case, and how it expands into the wording that a tester follows.
import json { Json }
import ./ids { GroupId, RequirementId, RowId }
import ./steps { Step, Values, placeholders }
import ./wording_spec { is_wording_of, steps_of, written_out }

// Steps that many cases share, such as signing in.
pub data Group { name: Text, steps: List<Step> }
pub Group is Json

pub type Groups = Map<GroupId, Group>

pub type Part = own(Step) | shared(GroupId)
pub Part is Json

// One row of a case's table of values. The name is optional, and is no part of the wording.
pub data Row { name: Text = "", values: Values = Map() }
pub Row is Json

// A case with no placeholders has one empty row, so that every case has a variation to run.
pub type Case {
  pub title: Text,
  pub covers: List<RequirementId> = [],
  pub parts: List<Part>,
  pub readonly rows: Map<RowId, Row>,
  pub readonly next_row: Int,
}
  claim every id, _ in @rows { Int(id) < @next_row }

pub Case is Json

pub fn Case.new(
  title: Str,
  parts: [Part],
  rows: [Row] = [Row {}],
  covers: [RequirementId] = [],
) -> Case {
  var case = Case { title, covers, parts, rows: Map(), next_row: 1 }
  for row in rows { case.add_row(row) }
  case
}

pub fn Case.add_row(edit self, take row: Row) {
  @rows[RowId(@next_row)] = row
  @next_row += 1
}

// For a row that has its id already.
pub fn Case.put_row(edit self, id: RowId, take row: Row) {
  proved require Int(id) < @next_row

  @rows[id] = row
}

pub fn Case.reserve_rows_below(edit self, next_row: Int) { @next_row = max(@next_row, next_row) }

pub spec fn Case.has_contents_of(self, other: Case) -> Bool {
  @title == other.title
    and @covers == other.covers
    and @parts == other.parts
    and identical(@rows, other.rows)
}

// Each row is one that `saved` has, or has an id that `saved` never gave out.
pub spec fn Case.reuses_no_id(self, saved: Case) -> Bool {
  @next_row >= saved.next_row
    and every id, _ in @rows { saved.rows.has(id) or Int(id) >= saved.next_row }
}

pub fn Part.steps(self, groups: Groups) -> List<Step> {
  claim result == steps_of(self, groups)

  match self {
    :own(step) => [step]
    :shared(id) => groups.get(id)?.steps else []
  }
}

// The steps with each group written out, and the placeholders still in them.
pub fn Case.steps(self, groups: Groups) -> List<Step> {
  claim result == written_out(@parts, groups)

  @parts.flat_map(part => part.steps(groups))
}

// The expanded wording of one variation. This is all that a result's staleness depends on.
pub fn Case.wording(self, row: Row, groups: Groups) -> List<Step> {
  claim is_wording_of(result, written_out(@parts, groups), row.values)

  @steps(groups).map(step => step.filled(row.values))
}

pub fn Case.uses(self, id: GroupId) -> Bool {
  claim result == @parts.has(:shared(id))

  @parts.any(part => part is :shared(used) and used == id)
}

pub fn Case.has_its_groups(self, groups: Groups) -> Bool {
  claim result == every part in @parts {
    if part is :shared(id) { groups.has(id) }
  }

  not @parts.any(part => part is :shared(id) and not groups.has(id))
}

// The same case, with its own copy of a group's steps wherever it used that group.
pub fn Case.with_copy_of(self, id: GroupId, groups: Groups) -> Case {
  claim has_own_copy(result, self, id, groups)

  proof copy_keeps_steps(@parts, id, groups)
  Case { ..self, parts: @parts.flat_map(part => part.with_copy_of(id, groups)) }
}

// `now` has the same steps as `was`, and is the same in all else, but doesn't use the group.
pub spec fn has_own_copy(now: Case, was: Case, id: GroupId, groups: Groups) -> Bool {
  written_out(now.parts, groups) == written_out(was.parts, groups)
    and identical(now, Case { ..was, parts: now.parts })
    and not now.uses(id)
    and (now.has_its_groups(groups) or not was.has_its_groups(groups))
}

fn Part.with_copy_of(self, id: GroupId, groups: Groups) -> List<Part> {
  if self == :shared(id) { @steps(groups).map(step => Part.own(step)) } else { [self] }
}

// What a variation is called: its own name, or else the values that its steps use.
pub fn Row.label(self, steps: [Step]) -> Text {
  if not @name.is_empty() { return @name }
  placeholders(steps).filter_map(name => @values.get(name)).join(" · ")
}

pub fn Row.missing_values(self, steps: [Step]) -> List<Text> {
  placeholders(steps).filter(name => not @values.has(name))
}

// A case's steps depend only on the groups that it uses.
pub proof fn ignores_other_groups(case: Case, before: Groups, after: Groups) {
  require every id: GroupId {
    if case.uses(id) { before.get(id)?.steps == after.get(id)?.steps }
  }

  claim written_out(case.parts, before) == written_out(case.parts, after)

  flat_map_same(
    case.parts,
    part => steps_of(part, before),
    case.parts,
    part => steps_of(part, after),
  )
}

proof fn copy_keeps_steps(parts: [Part], id: GroupId, groups: Groups) {
  claim written_out(parts.flat_map(part => part.with_copy_of(id, groups)), groups)
    == written_out(parts, groups)

  last = parts.last() else return
  rest = parts[..parts.size - 1]
  copy_keeps_steps(rest, id, groups)
  own_steps_stay(last.steps(groups), groups)
}

pub proof fn own_steps_stay(steps: [Step], groups: Groups) {
  claim written_out(steps.map(step => Part.own(step)), groups) == steps

  if steps.size > 0 { own_steps_stay(steps[..steps.size - 1], groups) }
}
