import ./cases { Row }
import ./fixtures { group, own, shop, step, variation }

test "a group's new steps reach every case that uses it" {
  var library = shop()
  library.change_group(GroupId(1), group("Sign in", [`Be {user}`]))
  expect library.wording(variation(1, 1)) == ["Be Ann", "Pay"].map(step)
  expect library.wording(variation(2, 1)) == ["Be Bo", "Browse"].map(step)
  expect library.wording(variation(3, 1)) == ["Pay"].map(step)
}

test "deleting a group leaves its steps in its cases" {
  var library = shop()
  library.delete_group(GroupId(1))
  expect library.groups.is_empty()
  expect library.cases[CaseId(1)].parts == ["Open", `Enter {user}`, "Pay"].map(own)
  expect library.cases[CaseId(2)].parts == ["Open", `Enter {user}`, "Browse"].map(own)
}

test "a case can't be saved with a group that has gone" {
  var library = shop()
  opened = copy library.cases[CaseId(1)]
  library.delete_group(GroupId(1))
  expect library.change_case(CaseId(1), opened) fails Refusal.unknown_group
  expect library.add_case(opened) fails Refusal.unknown_group
}

test "a deleted case's id isn't used again" {
  var library = shop()
  case = Case("New", [own("Look")])
  library.delete_case(CaseId(3))
  expect library.change_case(CaseId(3), case) fails Refusal.deleted
  expect library.add_case(case) == CaseId(4)
}

test "Undo puts everything back, but doesn't free an id" {
  var library = shop(), paying = copy shop().cases[CaseId(1)]
  paying.add_row(Row {})
  library.change_case(CaseId(1), paying)
  expect library.add_case(paying) == CaseId(4)
  library.delete_case(CaseId(2))
  var undone = library.undone_to(shop())
  expect undone.cases.map((id, case) => (Int(id), case.rows.size, case.next_row))
    == [(1, 2, 4), (2, 1, 2), (3, 1, 2)]
  expect undone.add_case(paying) == CaseId(5)
}

test "saved text reads back, unless a case has lost its group" {
  saved = json.encode(shop())
  expect json.try_decode<Library>(saved) == shop()
  expect json.try_decode<Library>(saved.replace(`"shared":1`, `"shared":9`)) is none
}
