import ./fixtures { release, shop }

const now = Moment.epoch() + 1s

test "a name is trimmed, and refused if it's blank or taken" {
  earlier = [release(1, "2.0 beta")]
  expect start(earlier, shop(), "\u{a0}2.1 ", [], now).name == "2.1"
  expect start(earlier, shop(), each("", " \t"), [], now) fails Objection.blank_name
  expect start(earlier, shop(), each(" 2.0 beta ", "2.0 BETA"), [], now) fails Objection.name_taken
}

test "a new release is current, even if the clock has gone back" {
  earlier: List<Release> = [release(each(1, 1000, 5000), "2.0")]
  started = start(earlier, shop(), "2.1", [], now)
  expect current_of(earlier + [started]) == started
  expect newest_first(earlier + [started]) == [started] + earlier
}

test "only the current release can be changed, and it can keep its name" {
  all = [release(2, "2.1"), release(1, "2.0")]
  expect change(all, ReleaseId(2), "2.1", [RequirementId(1)]) == release(2, "2.1", unticked: [1])
  expect change(all, ReleaseId(2), "2.0", []) fails Objection.name_taken
  expect change(all, ReleaseId(each(1, 3)), "3.0", []) fails Objection.not_current
}

test "tabs that haven't heard of each other's release give theirs different ids" {
  earlier = [release(1, "2.0")]
  expect start(earlier, shop(), "A", [], now).id != start(earlier, shop(), "B", [], now + 1ms).id
}

test "only the current release is taken back, under the name that was asked about" {
  (older, current) = (release(1, "2.0"), release(2, "2.1", unticked: [1]))
  all = [current, older]
  expect take_back(release(2, "2.1"), all, [older.id], [older.id])
    == Release { ..current, is_taken_back: true }
  expect take_back(older, all, [], []) fails Obstacle.newer_release
  expect take_back(release(2, "2.1 beta"), all, [], []) fails Obstacle.renamed
  expect take_back(release(3, "2.1"), all[..each(0, 2)], [], []) fails Obstacle.gone
}

test "a release with a result or a report isn't taken back" {
  current = release(1, "2.0")
  expect take_back(current, [current], [current.id], []) fails Obstacle.has_result
  expect take_back(current, [current], [], [current.id]) fails Obstacle.has_report
}

test "a release that's taken back frees its name, but not its id, even if the clock is behind" {
  gone = Release { ..release(each(1000, 5000), "2.0"), is_taken_back: true }
  started = start([gone], shop(), "2.0", [], now)
  expect Int(started.id) > Int(gone.id) and listed([gone, started]) == [started]
}

test "a release that was taken back stays if something names it after all" {
  (named, other) = (release(1, "2.0", unticked: [1]), release(2, "2.1"))
  saved = [named, other].map(it => Release { ..it, is_taken_back: true })
  expect listed(keeping_named(saved, [named.id])) == [named]
}
