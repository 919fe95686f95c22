// The release that a sheet belongs to, while others are started or taken back.
import test_tabs { BrowserTab, css, open_tab, wait }
import ../gestures {
  click_each, fail_open_attempt, go_to_run, kept, open_first_sheet, pass_open_attempt,
  start_release, take_back, tick,
}

with test_tabs

// The standing and the release of each of the newest results.
fn newest_results(tab: BrowserTab, count: Int) -> List<Text> {
  tab.click("Results")
  tab.texts(css("tbody tr > :is(:nth-child(3), :nth-child(4))"))[..count * 2]
}

// The first tab has a sheet of TC-2.1 from 2.0, with one tick, and the second has started 2.1.
fn overtake_sheet() -> (BrowserTab, BrowserTab) {
  (tab, other) = (open_tab("/"), open_tab("/"))
  start_release(tab, "2.0")
  tab.visit("/cases/2")
  tab.click("Run this case")
  tick(tab, 1)
  expect tab.texts(css(".current-release")) == ["Testing release 2.0"]
    and tab.count(css(".outdated")) == 0
  start_release(other, "2.1")
  wait(1s)
  (tab, other)
}

test "a sheet stays in its release, and warns, until the tester starts over in the new one" {
  set_time_limit(120s)
  (tab, _) = overtake_sheet()
  for _ in 0..2 {
    expect tab.count(css(".step :checked")) == 1
    expect tab.texts(css(".current-release, .outdated p")) == [
      "Testing release 2.1",
      "2.1 has started since you began. This sheet belongs to 2.0, and so will its result.",
    ]
    tab.reload()
  }

  starts_over = each(false, true)
  if starts_over {
    tab.click("Start over in 2.1")
    expect tab.count(css(".step :checked, .outdated")) == 0
  }

  pass_open_attempt(tab)
  queue = if starts_over { "Done" } else { "To run" }
  expect tab.texts(css("[aria-label='{queue}'] .pill"))
    == [if starts_over { "Passed" } else { "Retest" }]
  expect newest_results(tab, 1) == if starts_over { ["Counts", "2.1"] } else { ["Retest", "2.0"] }
}

test "a sheet from an earlier release doesn't take the place of a later one's result" {
  set_time_limit(120s)
  (tab, other) = overtake_sheet()
  other_passes = each(false, true)
  other.visit("/cases/2")
  other.click("Run this case")
  for (each_tab, passes) in [(other, other_passes), (tab, not other_passes)] {
    if passes { pass_open_attempt(each_tab) } else { fail_open_attempt(each_tab) }
    wait(1s)
  }

  expect newest_results(tab, 2) == ["Superseded", "2.0", "Counts", "2.1"]
  tab.visit("/cases/2")
  expect tab.texts(css(".standing")) == [if other_passes { "Passed" } else { "Failed" }]
}

test "sheets from before the first release are kept by the same rules as for their wording" {
  tab = open_first_sheet()
  tab.type("Note", "Slow")
  tab.click("Skip")
  start_release(tab, "2.0")
  go_to_run(tab)
  expect tab.has_text(css(".outdated"), "belongs to no release")
  tab.click("Run TC-1.1")
  expect tab.has_text(css(".outdated"), "belongs to no release")
  tab.click("Start over in 2.0")
  expect tab.value("Note") == "Slow" and tab.count(css(".outdated")) == 0
  tab.click("Run TC-1.2")
  expect tab.count(css(".outdated")) == 0
}

test "a sheet's warning goes, and its tick stays, when the newer release is taken back" {
  set_time_limit(120s)
  (tab, other) = overtake_sheet()
  expect tab.has_text(css(".outdated"), "This sheet belongs to 2.0")
  take_back(other)
  expect tab.count(css(".outdated")) == 0 and tab.count(css(".step :checked")) == 1
  pass_open_attempt(tab)
  expect newest_results(tab, 1) == ["Counts", "2.0"]
  tab.visit("/cases/2")
  expect tab.texts(css(".standing")) == ["Passed"]
}

test "a result from an earlier release's sheet doesn't stop the newer one being taken back" {
  (tab, other) = overtake_sheet()
  pass_open_attempt(tab)
  take_back(other)
  expect newest_results(tab, 1) == ["Counts", "2.0"]
}

// A sheet of TC-2.1 in the last of these releases, with a note and every step ticked.
fn sheet_in(releases: [Str]) -> BrowserTab {
  tab = open_tab("/")
  for name in releases { start_release(tab, name) }
  tab.visit("/cases/2")
  tab.click("Run this case")
  tab.type("Note", "Slow")
  tab.click(css("label.step:last-child input"))
  tab
}

test "a sheet whose release is taken back keeps its note, and is only recorded by starting over" {
  set_time_limit(180s)
  (tab, other) = (sheet_in(["2.0", "2.1"]), open_tab("/"))
  tab.click("Fail…")
  take_back(other)
  current = each("2.0", "2.1")
  if current == "2.1" { start_release(other, "2.1") }
  for _ in 0..2 {
    expect tab.texts(css(".outdated p"))
      == ["This sheet belongs to 2.1, which has been taken back, so it can't be passed or failed."]
    for key in ["p", "f"] { tab.press_in(css("label.step:last-child input"), key) }
    expect tab.is_disabled("Pass") and tab.is_disabled("Fail…")
    expect not tab.is_visible("Record the failure")
    expect tab.value("Note") == "Slow" and tab.is_checked(css("label.step:last-child input"))
    tab.reload()
  }

  expect kept(other).runs.size == 13
  tab.click("Start over in {current}")
  pass_open_attempt(tab)
  expect newest_results(tab, 1) == ["Counts", current]
  after = kept(tab)
  expect after.runs[13].release == after.releases[0].id and after.runs[13].note == "Slow"
}

test "a sheet whose release is taken back is set aside like any other, and can be left if deleted" {
  set_time_limit(120s)
  (tab, other) = (sheet_in(["2.0", "2.1"]), open_tab("/"))
  click_each(tab, ["Requirements", "Gather 14 to run"])
  take_back(tab)
  tab.visit("/cases/2")
  tab.click("Run this case")
  expect tab.value("Note") == "Slow" and tab.is_disabled("Pass")
  other.visit("/cases/2")
  click_each(other, ["More", "Delete"])
  wait(1s)
  expect tab.has_text(css(".outdated"), "taken back") and tab.count(css(".outdated button")) == 0
  tab.click("Skip")
  expect tab.is_visible("Nothing has been gathered")
}

test "a sheet carries on, with no word of releases, if the only one is taken back" {
  tab = sheet_in(["2.0"])
  take_back(open_tab("/"))
  expect tab.count(css(".outdated, .current-release")) == 0
  tab.click("Pass")
  after = kept(tab)
  expect after.releases == [] and after.runs[13].release is none and after.runs[13].note == "Slow"
}
