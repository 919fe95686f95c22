import ./fixtures { own, row }

fn two_rows() -> Case {
  Case("Greet", [own(`Greet {user}`)], rows: [row([("user", "Ann")]), row([("user", "Bo")])])
}

test "a new row never gets the id of one that was removed, or that another tab added" {
  var mine = CaseDraft(two_rows()), theirs = CaseDraft(two_rows())
  mine.remove_row(2)
  _ = mine.add_row()
  expect mine.case().rows.keys() == [RowId(1), RowId(3)]
  _ = theirs.add_row()
  saved = theirs.case()
  expect mine.case(saved: saved).rows.keys() == [RowId(1), RowId(4)]
}

test "the last row can't be removed" {
  var draft = CaseDraft(two_rows())
  for id in [1, 2] { draft.remove_row(id) }
  expect draft.case().rows.keys() == [RowId(2)]
}
