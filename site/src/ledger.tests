import json
import test_tabs { BrowserTab, open_tab }
import ./gestures {
  click_each, kept, pass_case, rename_release, sign_off, start_release, take_back,
}

with test_tabs

fn kept_runs(tab: BrowserTab) -> List<Run> { kept(tab).runs }

fn retype(tab: BrowserTab, address: Str, field: Str) {
  tab.visit(address)
  tab.type(field, "Something else")
  tab.click("Save")
}

test "no edit, deletion or Undo changes a result" {
  set_time_limit(120s)
  tab = open_tab("/")
  before = kept_runs(tab)
  expect before.size == 13
  click_each(tab, ["More for R-1", "Delete"])
  retype(tab, "/groups/1", "Expected after step 1")
  retype(tab, "/cases/2/edit", "Title")
  retype(tab, "/cases/2/edit", "Step 1")
  tab.click("Undo")
  tab.visit("/groups/2")
  click_each(tab, ["Delete group", "Delete"])
  tab.visit("/cases/3")
  click_each(tab, ["More", "Delete"])
  tab.visit("/cases/4/edit")
  click_each(tab, ["Remove row 1", "Save", "More", "Duplicate", "Save"])
  expect kept_runs(tab) == before
}

test "starting, changing and signing off a release leave the library and its results alone" {
  set_time_limit(120s)
  tab = open_tab("/")
  before = kept(tab)
  start_release(tab, "2.0", only: [3])
  rename_release(tab, "2.0 beta")
  sign_off(tab, "Priya", "Ship it")
  start_release(tab, "2.1")
  after = kept(tab)
  expect after.library == before.library and after.runs == before.runs and after.reports.size == 1
}

test "starting a release and taking it straight back leaves all that's downloaded as it was" {
  set_time_limit(120s)
  tab = open_tab("/")
  if each(false, true) {
    start_release(tab, "2.0", only: [3])
    sign_off(tab, "Priya", "Ship it")
  }

  before = kept(tab)
  start_release(tab, "2.1", only: [2])
  take_back(tab)
  expect kept(tab) == before
}

test "running a variation again adds a result, and leaves its earlier one as it was" {
  tab = open_tab("/cases/2")
  before = kept_runs(tab)
  pass_case(tab, 2)
  after = kept_runs(tab)
  expect after.size == 14 and after[..13] == before
  expect after[13].variation == before[2].variation and after[13].steps == before[2].steps
}

test "a result that was saved before results named their library is still shown" {
  tab = open_tab("/")
  earliest = Run { ..kept_runs(tab)[0], library_identity: "" }
  tab.store_file("runs/sample-1", json.encode(earliest).replace(`"library_identity":"",`, ""))
  expect kept_runs(tab)[0] == earliest
}
