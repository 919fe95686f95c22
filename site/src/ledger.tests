import json
import test_tabs { BrowserTab, css, open_tab, wait }
import ./gestures {
  add_requirement, click_each, damage, kept, load_sample, open_backup, open_edited_sample,
  pass_case, release_key, rename_release, sign_off, start_empty, start_release, take_back, tally,
}

with test_tabs

fn kept_runs(tab: BrowserTab) -> List<Run> { kept(tab).runs }

fn retype(tab: BrowserTab, address: Str, field: Str) {
  tab.visit(address)
  tab.type(field, "Something else")
  tab.click("Save")
}

test "no edit, deletion or Undo changes a result" {
  set_time_limit(120s)
  tab = open_tab("/")
  before = kept_runs(tab)
  expect before.size == 13
  click_each(tab, ["More for R-1", "Delete"])
  retype(tab, "/groups/1", "Expected after step 1")
  retype(tab, "/cases/2/edit", "Title")
  retype(tab, "/cases/2/edit", "Step 1")
  tab.click("Undo")
  tab.visit("/groups/2")
  click_each(tab, ["Delete group", "Delete"])
  tab.visit("/cases/3")
  click_each(tab, ["More", "Delete"])
  tab.visit("/cases/4/edit")
  click_each(tab, ["Remove row 1", "Save", "More", "Duplicate", "Save"])
  expect kept_runs(tab) == before
}

test "starting, changing and signing off a release leave the library and its results alone" {
  set_time_limit(120s)
  tab = open_tab("/")
  before = kept(tab)
  start_release(tab, "2.0", only: [3])
  rename_release(tab, "2.0 beta")
  sign_off(tab, "Priya", "Ship it")
  start_release(tab, "2.1")
  after = kept(tab)
  expect after.library == before.library and after.runs == before.runs and after.reports.size == 1
}

test "starting a release and taking it straight back leaves all that's downloaded as it was" {
  set_time_limit(120s)
  tab = open_tab("/")
  if each(false, true) {
    start_release(tab, "2.0", only: [3])
    sign_off(tab, "Priya", "Ship it")
  }

  before = kept(tab)
  start_release(tab, "2.1", only: [2])
  take_back(tab)
  expect kept(tab) == before
}

test "running a variation again adds a result, and leaves its earlier one as it was" {
  tab = open_tab("/cases/2")
  before = kept_runs(tab)
  pass_case(tab, 2)
  after = kept_runs(tab)
  expect after.size == 14 and after[..13] == before
  expect after[13].variation == before[2].variation and after[13].steps == before[2].steps
}

test "a result that can't be read is kept, until everything is replaced" {
  tab = open_tab("/")
  start_empty(tab)
  tab.store(:unsent, "library", none)
  tab.store_file("runs/sample-1", "damaged")
  tab.reload()
  expect tab.has_text(css("main > [role=alert]"), "can't be read")
  expect tab.stored_file("runs/sample-1")?.body.utf8_lossy() == "damaged"
  start_empty(tab)
  tab.reload()
  expect tab.stored_file("runs/sample-1") is none and tab.count(css("main > [role=alert]")) == 0
}

test "a result that was saved before results named their library is still shown" {
  tab = open_tab("/")
  earliest = Run { ..kept_runs(tab)[0], library_identity: "" }
  tab.store_file("runs/sample-1", json.encode(earliest).replace(`"library_identity":"",`, ""))
  expect kept_runs(tab)[0] == earliest
}

const half_opened = "Part of the file that was last opened wasn't kept, so what's shown is incomplete. Open the file again from Your data."

// test/large.mjs does this by closing a real tab, and by filling the disk.
test "a file whose results never reached the disk leaves a warning, until it's opened again" {
  set_time_limit(120s)
  tab = open_tab("/")
  before = kept_runs(tab)
  open_edited_sample(tab, "Press Place order", "Press Pay now")
  for run in before { tab.store_file("runs/{run.id}", json.encode(run)) }
  for address in ["/", "/cases/2/edit", "/groups", "/run", "/results", "/releases", "/nowhere"] {
    tab.visit(address)
    expect tab.texts(css("main > [role=alert]")) == [half_opened]
  }

  open_edited_sample(tab, "Press Place order", "Press Pay now")
  tab.reload()
  expect tab.count(css("main > [role=alert]")) == 0 and tally(tab) == ["12", "0", "1", "1"]
}

// The keys that each part of a file is saved under, once it's been opened.
fn keys_of(opened: Backup) -> List<List<Text>> {
  results = opened.runs.map(run => "runs/{run.id}")
  [
    results,
    results[..1],
    results[results.size - 1..],
    opened.releases.map(release_key),
    opened.reports.map(it => "reports/{it.id}"),
  ]
}

test "whichever part of a file is lost, every tab warns until everything is replaced" {
  set_time_limit(400s)
  (tab, other) = (open_tab("/"), open_tab("/"))
  start_release(tab, "2.0")
  sign_off(tab, "Priya", "Ship it")
  open_backup(tab, kept(tab))
  parts = keys_of(kept(tab))
  expect [tab, other].all(it => not it.is_visible(half_opened))
  for key in parts[each(0..5)] { tab.store_file(key, none) }

  // New results, releases and reports are no substitute, and nor is a replacement that's refused.
  tab.reload()
  start_release(tab, "2.1")
  pass_case(tab, 2)
  sign_off(tab, "Priya", "Ship it")
  expect tab.is_visible("What's shown is incomplete, so it can't be signed off.")
  click_each(tab, ["Cancel", "Requirements"])
  add_requirement(tab)
  tab.set_storage_full(true)
  start_empty(tab)
  tab.click("Close")
  tab.set_storage_full(false)
  _ = damage(tab)
  click_each(tab, ["Discard it…", "Discard"])
  other.reload()
  expect [tab, other].all(it => it.is_visible(half_opened))
  load_sample(tab)
  wait(1s)
  expect [tab, other].all(it => it.count(css("main > [role=alert]")) == 0)
}
