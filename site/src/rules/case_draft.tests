import ./fixtures { own, row, shop }

fn two_rows() -> Case {
  Case("Greet", [own(`Greet {user}`)], rows: [row([("user", "Ann")]), row([("user", "Bo")])])
}

test "a new row never gets the id of one that was removed, or that another tab added" {
  var mine = CaseDraft(two_rows()), theirs = CaseDraft(two_rows())
  mine.remove_row(2)
  _ = mine.add_row()
  expect mine.case().rows.keys() == [RowId(1), RowId(3)]
  _ = theirs.add_row()
  saved = theirs.case()
  expect mine.case(saved: saved).rows.keys() == [RowId(1), RowId(4)]
}

test "two drafts that each add a row are saved with different ids for them" {
  var library = shop(), draft = CaseDraft(shop().cases[CaseId(1)])
  _ = draft.add_row()
  for added in [3, 4] {
    draft.save_over(CaseId(1), edit library)
    expect library.cases[CaseId(1)].rows.keys() == [RowId(1), RowId(2), RowId(added)]
  }
}

test "a row that another tab removed is saved as a new one" {
  var theirs = CaseDraft(two_rows())
  theirs.remove_row(1)
  expect CaseDraft(two_rows()).case(saved: theirs.case()).rows.keys() == [RowId(3), RowId(2)]
}

test "the last row can't be removed" {
  var draft = CaseDraft(two_rows())
  for id in [1, 2] { draft.remove_row(id) }
  expect draft.case().rows.keys() == [RowId(2)]
}

test "only a value that was typed is tidied" {
  untidy = row([("user", " Ann"), ("suffix", ""), ("pet", "cat"), ("hat", "cap")])
  var draft = CaseDraft(Case("Greet", [own(`Greet {user}{suffix}`)], rows: [untidy, untidy]))
  draft.change_row(1, (edit it) => it.name = " First ")
  draft.change_row(2, (edit it) => it.values["pet"] = " dog ")
  draft.change_row(2, (edit it) => it.values["hat"] = " ")
  expect draft.case().rows.values()
    == [Row { ..untidy, name: "First" }, row([("user", " Ann"), ("suffix", ""), ("pet", "dog")])]
}
