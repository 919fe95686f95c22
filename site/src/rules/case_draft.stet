// A case while it's being edited.
import unicode
import ./cases { Case, Groups, Row }
import ./ids { CaseId, RequirementId, RowId, VariationId }
import ./library { Library }
import ./outline { Outline, saved_parts }
import ./steps { Values, placeholders }

// `saved_id` is none for a new row, which only gets its id as it's saved. `opened` is the values
// that the row had when it came from the library.
pub data DraftRow { key id: Int, saved_id: RowId?, row: Row, opened: Values = Map() }

pub type CaseDraft {
  pub title: Text,
  pub covers: List<RequirementId>,
  pub outline: Outline,
  pub readonly rows: List<DraftRow>,
  next_row: Int,
}
  claim every draft in @rows {
    if draft.saved_id is some(id) { Int(id) == draft.id and draft.id < @next_row }
  }
  claim every later in 0..@rows.size {
    every earlier in 0..later { @rows[earlier].id != @rows[later].id }
  }

pub fn CaseDraft.new(case: Case) -> CaseDraft {
  claim saved_parts(result.outline.lines) == case.parts and result.covers == case.covers
  claim every id, row in case.rows { result.has_untouched(id, row.values) }

  CaseDraft {
    title: case.title,
    covers: case.covers,
    outline: Outline(case.parts),
    rows: case.rows.map((id, row) => DraftRow {
      id: Int(id),
      saved_id: id,
      row,
      opened: row.values,
    }),
    next_row: case.next_row,
  }
}

// The row is still in the table, with the values that it was opened with.
pub spec fn CaseDraft.has_untouched(self, id: RowId, values: Values) -> Bool {
  any draft in @rows {
    draft.saved_id == id and identical(draft.opened, values) and draft.row.values == draft.opened
  }
}

// The case to save in place of `saved`, whose rows another tab may have changed meanwhile. A row
// that it removed is saved as a new one.
pub fn CaseDraft.case(self, saved: read Case? = none) -> Case {
  claim result.parts == saved_parts(@outline.lines) and result.covers == @covers
  claim every draft in @rows {
    if draft.id_in(saved) is some(id) { identical(result.rows.get(id), some(draft.to_save())) }
  }

  claim every draft in @rows {
    if draft.id_in(saved) is some(id) and draft.row.values == draft.opened {
      result.rows.get(id) is some(row) and identical(row.values, draft.opened)
    }
  }

  claim if saved is some(was) { result.reuses_no_id(was) }

  // An old id only goes to the row that was opened with it.
  claim every id, _ in result.rows {
    @rows.any(draft => draft.saved_id == id) or Int(id) >= (saved?.next_row else 1)
  }

  var case = Case(unicode.trim(@title), @outline.parts(), rows: [], covers: @covers)
  case.reserve_rows_below(max(@next_row, saved?.next_row else 1))
  for draft in @rows {
    if draft.id_in(saved) is some(id) {
      case.put_row(id, draft.to_save())
    } else {
      case.add_row(draft.to_save())
    }
  }

  case
}

// New rows get their ids here, from the very case that's being replaced.
pub fn CaseDraft.save_over(self, id: CaseId, edit library: Library) {
  claim if succeeds {
    library.cases.get(id) is some(now)
      and now.parts == saved_parts(@outline.lines)
      and now.covers == @covers
  }

  // Saving rewords no variation whose steps and values were left alone.
  claim every variation: VariationId {
    if (old library).cases.get(id) is some(was)
        and saved_parts(@outline.lines) == was.parts
        and was.rows.get(variation.row) is some(row)
        and @has_untouched(variation.row, row.values) {
      library.wording(variation) == old library.wording(variation)
    }
  }

  library.change_case(id, @case(saved: library.cases.get(id)))
}

fn DraftRow.id_in(self, saved: read Case?) -> RowId? {
  id = try @saved_id
  if saved is some(case) and not case.rows.has(id) { none } else { id }
}

// A blank value counts as missing, so that its placeholder shows where a gap wouldn't. As with
// steps, only what has been typed is tidied.
fn DraftRow.to_save(self) -> Row {
  claim if @row.values == @opened { identical(result.values, @opened) }
  claim every name: Text {
    if @row.values.get(name) == @opened.get(name) { result.values.get(name) == @opened.get(name) }
  }

  var tidy = Row { name: unicode.trim(@row.name) }
  if @row.values == @opened { return Row { ..tidy, values: @opened } }
  for name, value in @row.values {
    if @opened.get(name) == value {
      tidy.values[name] = value
    } else if not unicode.trim(value).is_empty() {
      tidy.values[name] = unicode.trim(value)
    }
  }

  tidy
}

// A group that has gone from the library is copied into the draft, as it is into the saved cases.
// If the whole library has been replaced, then all its groups and requirements have gone.
pub fn CaseDraft.follow(edit self, before: Library, now: Library) {
  if now.is_exactly(before.identity) {
    @outline.copy_in_deleted(before.groups, now.groups)
  } else {
    @outline.copy_in_deleted(before.groups, Map())
    @covers.clear()
  }
}

pub fn CaseDraft.problem(self, groups: Groups) -> Text? {
  if unicode.trim(@title).is_empty() { "Give the case a title." } else { @outline.problem(groups) }
}

// A new row starts with the last one's values, since most variations differ in only a few.
pub fn CaseDraft.add_row(edit self) -> Int {
  id = (@rows.map(draft => draft.id).max() else 0) + 1
  values = @rows.last()?.row.values else Map()
  @rows.push(DraftRow { id, saved_id: none, row: Row { values } })
  id
}

// The last row stays, or the case would have nothing to run.
pub fn CaseDraft.remove_row(edit self, id: Int) {
  if @rows.size > 1 { @rows.retain(draft => draft.id != id) }
}

pub fn CaseDraft.change_row(edit self, id: Int, change: fn(edit Row)) {
  if edit @rows.first_where(draft => draft.id == id) is some(draft) { change(edit draft.row) }
}

// The table has a column for each placeholder, including those in shared groups.
pub fn CaseDraft.columns(self, groups: Groups) -> List<Text> { placeholders(@case().steps(groups)) }

fn CaseDraft.names_with_values(self) -> Set<Text> {
  Set.of(@rows.flat_map(draft => draft.to_save().values.keys()))
}

// Values are kept when their placeholder goes, since it may only have been renamed.
pub fn CaseDraft.unused_names(self, groups: Groups) -> List<Text> {
  columns = @columns(groups)
  var unused = List<Text>()
  for name in @names_with_values() {
    if not columns.has(name) { unused.push(name) }
  }

  unused
}

pub fn CaseDraft.empty_columns(self, groups: Groups) -> List<Text> {
  filled = @names_with_values()
  @columns(groups).filter(name => not filled.has(name))
}

// Gives a name's values to another, or forgets them if there's none.
pub fn CaseDraft.move_values(edit self, from: Str, to: Str?) {
  for edit draft in @rows {
    moved = draft.row.values.swap_remove(from) else continue
    if to is some(name) { draft.row.values[name] = moved }
  }
}
