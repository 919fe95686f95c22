// A case while it's being edited.
import unicode
import ./cases { Case, Row }
import ./ids { RequirementId, RowId }
import ./outline { Outline }

// `saved_id` is none for a new row, which only gets its id as it's saved.
pub data DraftRow { key id: Int, saved_id: RowId?, row: Row }

pub type CaseDraft {
  pub title: Text,
  pub covers: List<RequirementId>,
  pub outline: Outline,
  pub readonly rows: List<DraftRow>,
  next_row: Int,
}

pub fn CaseDraft.new(case: Case) -> CaseDraft {
  CaseDraft {
    title: case.title,
    covers: case.covers,
    outline: Outline(case.parts),
    rows: case.rows.map((id, row) => DraftRow { id: Int(id), saved_id: id, row }),
    next_row: case.next_row,
  }
}

// The case to save in place of `saved`, to which another tab may have added rows meanwhile.
pub fn CaseDraft.case(self, saved: read Case? = none) -> Case {
  var case = Case(unicode.trim(@title), @outline.parts(), rows: [], covers: @covers)
  case.next_row = max(@next_row, saved?.next_row else 1)
  for draft in @rows {
    match draft.saved_id {
      some(id) => case.rows[id] = tidied(draft.row)
      none => case.add_row(tidied(draft.row))
    }
  }

  case
}

// A blank value counts as missing, so that its placeholder shows where a gap wouldn't.
fn tidied(row: Row) -> Row {
  var tidy = Row { name: unicode.trim(row.name) }
  for name, value in row.values {
    if not unicode.trim(value).is_empty() { tidy.values[name] = unicode.trim(value) }
  }

  tidy
}

pub fn CaseDraft.problem(self) -> Text? {
  if unicode.trim(@title).is_empty() { "Give the case a title." } else { @outline.problem() }
}
