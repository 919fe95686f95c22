import ./fixtures { release, shop }

const now = Moment.epoch() + 1s

test "a name is trimmed, and refused if it's blank or taken" {
  earlier = [release(1, "2.0 beta")]
  expect start(earlier, shop(), "\u{a0}2.1 ", [], now).name == "2.1"
  expect start(earlier, shop(), each("", " \t"), [], now) fails Objection.blank_name
  expect start(earlier, shop(), each(" 2.0 beta ", "2.0 BETA"), [], now) fails Objection.name_taken
}

test "a new release is current, even if the clock has gone back" {
  earlier: List<Release> = [release(each(1, 1000, 5000), "2.0")]
  started = start(earlier, shop(), "2.1", [], now)
  expect current_of(earlier + [started]) == started
  expect newest_first(earlier + [started]) == [started] + earlier
}

test "only the current release can be changed, and it can keep its name" {
  all = [release(2, "2.1"), release(1, "2.0")]
  expect change(all, ReleaseId(2), "2.1", [RequirementId(1)]) == release(2, "2.1", unticked: [1])
  expect change(all, ReleaseId(2), "2.0", []) fails Objection.name_taken
  expect change(all, ReleaseId(each(1, 3)), "3.0", []) fails Objection.not_current
}

test "a release that outlasts its library isn't shown in the next" {
  saved = [Release { ..release(1, "2.0"), library_identity: "old" }]
  expect releases_of(shop().with_identity("new"), saved) == []
  expect releases_of(shop().with_identity(each("old", "")), saved) == saved
}

test "tabs that haven't heard of each other's release give theirs different ids" {
  earlier = [release(1, "2.0")]
  expect start(earlier, shop(), "A", [], now).id != start(earlier, shop(), "B", [], now + 1ms).id
}
