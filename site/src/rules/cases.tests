import ./fixtures { group, own, row, step }

const sign_in = GroupId(1)
const sign_out = GroupId(2)

fn groups() -> Groups {
  var all = Map<GroupId, Group>()
  all[sign_in] = group("Sign in", ["Open", `Enter {user}`])
  all[sign_out] = group("Sign out", ["Leave"])
  all
}

fn paying() -> Case {
  Case("Pay", [:shared(sign_in), own(`Pay {sum}`), :shared(sign_out), :shared(sign_in)])
}

test "a row fills a case's own steps and its groups' steps" {
  expect paying().wording(row([("user", "Ann"), ("sum", "5")]), groups())
    == ["Open", "Enter Ann", "Pay 5", "Leave", "Open", "Enter Ann"].map(step)
}

test "a row fills expected results too, in a case's own steps and its groups'" {
  asking = Step { instruction: `Ask {user}`, expected: `{user} owes {sum}` }
  var all = groups()
  all[sign_in] = Group { name: "Ask", steps: [asking] }
  expect Case("Pay", [:shared(sign_in), :own(asking)]).wording(row([("user", "Ann")]), all)
    == [Step { instruction: "Ask Ann", expected: `Ann owes {sum}` }; 2]
}

test "a copy of a group goes wherever it was used, with its placeholders" {
  (open, enter) = (own("Open"), own(`Enter {user}`))
  expect paying().with_copy_of(sign_in, groups()).parts
    == [open, enter, own(`Pay {sum}`), :shared(sign_out), open, enter]
}

test "a row with no name is called by the values in use, in reading order" {
  values = row([("sum", "5"), ("unused", "x"), ("user", "Ann")])
  expect values.label(paying().steps(groups())) == "Ann · 5"
  expect Row { ..values, name: "Cheap" }.label(paying().steps(groups())) == "Cheap"
}

test "a group's placeholder needs a value too" {
  expect row([("sum", "5")]).missing_values(paying().steps(groups())) == ["user"]
}
