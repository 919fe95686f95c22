import test_tabs { BrowserTab, css, open_tab }
import ../gestures { click_each, open_edited_sample, search, start_release }

with test_tabs

test "each case is listed with what it covers and its variations" {
  tab = open_tab("/cases")
  expect tab.texts(css("tbody tr > :nth-child(2)"))
    == ["R-1", "R-1", "R-2", "R-3", "R-1, R-3", "R-4", "R-4", "R-5"]
  tab.click("TC-4.2 Zero copies: Failed")
  expect tab.texts(css("[role=tab][aria-selected=true]")) == ["Zero copies"]
}

test "the search reads the expanded wording" {
  expect search(open_tab("/cases"), "kindred") == ["TC-3", "TC-5"]
}

test "a case sorts by its most urgent variation" {
  tab = open_tab("/cases")
  tab.click(css("thead th:nth-child(3) button"))
  expect tab.texts(css("tbody .code"))[..4] == ["TC-4", "TC-6", "TC-7", "TC-8"]
}

// The cases that are listed with just these statuses ticked in the filter.
fn filtered(tab: BrowserTab, statuses: [Str]) -> List<Text> {
  tab.visit("/cases")
  tab.click("Filter by Status")
  click_each(tab, statuses)
  tab.texts(css("tbody .code"))
}

test "a filter lists each case with such a variation, but Passed only those with no other" {
  set_time_limit(120s)
  tab = open_tab("/")
  open_edited_sample(tab, `"total":"$27.00"`, `"total":"$28.00"`)
  expect filtered(tab, ["Stale"]) == ["TC-4", "TC-6", "TC-7"]
  expect filtered(tab, ["Failed"]) == ["TC-4"]
  expect filtered(tab, ["Stale", "Failed"]) == ["TC-4", "TC-6", "TC-7"]
  expect filtered(tab, ["Not run"]) == ["TC-8"]
  expect filtered(tab, ["Passed"]) == ["TC-1", "TC-2", "TC-3", "TC-5"]
}

test "Retest lists a case whose other variation is more urgent" {
  set_time_limit(120s)
  tab = open_tab("/")
  start_release(tab, "2.0")
  expect filtered(tab, ["Retest"]) == ["TC-1", "TC-2", "TC-3", "TC-4", "TC-5", "TC-8"]
  expect filtered(tab, ["Passed"]) == []
}

test "cases sort by their most urgent variation alone, in either direction" {
  tab = open_tab("/")
  start_release(tab, "2.0", only: [3, 5])
  click_each(tab, ["Shared steps", "Edit Put a book in the basket"])
  tab.type("Step 2", "Press Add")
  click_each(tab, ["Save", "Cases", css("thead th:nth-child(3) button")])
  expect tab.texts(css("tbody .code")) == [4, 5, 6, 7, 8, 1, 2, 3].map(id => "TC-{id}")
  tab.click(css("thead th:nth-child(3) button"))
  expect tab.texts(css("tbody .code")) == [1, 2, 3, 4, 5, 6, 7, 8].map(id => "TC-{id}")
}

test "searching for a status word lists the cases that its filter does" {
  set_time_limit(120s)
  tab = open_tab("/cases/4/edit")
  tab.type("total in row 1", "$28.00")
  click_each(tab, ["Save", "Cases"])
  expect search(tab, "stale") == ["TC-4", "TC-6", "TC-7"]
  expect search(tab, "failed") == ["TC-4"]
  expect search(tab, "not run") == ["TC-8"]
  expect search(tab, "passed") == ["TC-1", "TC-2", "TC-3", "TC-5"]
}
