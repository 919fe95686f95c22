// A result, a release or a report that can't be read or was never kept, and what that does to
// signing.
import json
import test_tabs { BrowserTab, css, open_tab, wait }
import ../gestures {
  add_requirement, click_each, damage, download, download_text, fail_case, kept, load_sample,
  open_backup, open_edited_sample, open_file, open_tested_release, pass_case, release_key, repair,
  sign_off, start_empty, start_release, take_back, tally, write_case,
}
import ../rules/backup { Backup }

with test_tabs

test "a result that can't be read is kept, until everything is replaced" {
  tab = open_tab("/")
  start_empty(tab)
  tab.store(:unsent, "library", none)
  tab.store_file("runs/sample-1", "damaged")
  tab.reload()
  expect tab.has_text(css("main > [role=alert]"), "can't be read")
  expect tab.stored_file("runs/sample-1")?.body.utf8_lossy() == "damaged"
  start_empty(tab)
  tab.reload()
  expect tab.stored_file("runs/sample-1") is none and tab.count(css("main > [role=alert]")) == 0
}

test "a release that can't be read doesn't let old passes count, or spoil a download" {
  tab = open_tested_release(only: [2, 5])
  release = kept(tab).releases[0]
  tab.store_file(release_key(release), "damaged")
  expect kept(tab).releases.map(it => (it.id, it.name)) == [(release.id, "Unreadable release")]
  expect tab.has_text(css("main > [role=alert]"), "can't be read")
  expect tally(tab) == ["3", "6", "3", "1", "1"]
}

const half_opened = "Part of the file that was last opened wasn't kept, so what's shown is incomplete. Open the file again from Your data."

// test/large.mjs does this by closing a real tab, and by filling the disk.
test "a file whose results never reached the disk leaves a warning, until it's opened again" {
  set_time_limit(120s)
  tab = open_tab("/")
  before = kept(tab).runs
  open_edited_sample(tab, "Press Place order", "Press Pay now")
  for run in before { tab.store_file("runs/{run.id}", json.encode(run)) }
  for address in ["/", "/cases/2/edit", "/groups", "/run", "/results", "/releases", "/nowhere"] {
    tab.visit(address)
    expect tab.texts(css("main > [role=alert]")) == [half_opened]
  }

  open_edited_sample(tab, "Press Place order", "Press Pay now")
  tab.reload()
  expect tab.count(css("main > [role=alert]")) == 0 and tally(tab) == ["12", "0", "1", "1"]
}

// The keys that each part of a file is saved under, once it's been opened.
fn keys_of(opened: Backup) -> List<List<Text>> {
  results = opened.runs.map(run => "runs/{run.id}")
  [
    results,
    results[..1],
    results[results.size - 1..],
    opened.releases.map(release_key),
    opened.reports.map(it => "reports/{it.id}"),
  ]
}

test "whichever part of a file is lost, every tab warns until everything is replaced" {
  set_time_limit(400s)
  (tab, other) = (open_tab("/"), open_tab("/"))
  start_release(tab, "2.0")
  sign_off(tab, "Priya", "Ship it")
  open_backup(tab, kept(tab))
  parts = keys_of(kept(tab))
  expect [tab, other].all(it => not it.is_visible(half_opened))
  for key in parts[each(0..5)] { tab.store_file(key, none) }

  // New results, releases and reports are no substitute, and nor is a replacement that's refused.
  tab.reload()
  start_release(tab, "2.1")
  pass_case(tab, 2)
  sign_off(tab, "Priya", "Ship it")
  expect tab.is_visible("What's shown is incomplete, so it can't be signed off.")
  click_each(tab, ["Cancel", "Requirements"])
  add_requirement(tab)
  tab.set_storage_full(true)
  start_empty(tab)
  tab.click("Close")
  tab.set_storage_full(false)
  _ = damage(tab)
  click_each(tab, ["Discard it…", "Discard"])
  other.reload()
  expect [tab, other].all(it => it.is_visible(half_opened))
  load_sample(tab)
  wait(1s)
  expect [tab, other].all(it => it.count(css("main > [role=alert]")) == 0)
}

const in_stand_in = "The saved library can't be read, so this can't be signed off. Replace everything, or discard its text, first."
const incomplete = "What's shown is incomplete, so it can't be signed off."

fn expect_no_signing(tab: BrowserTab, reason: Str) {
  before = download(tab).reports
  sign_off(tab, "Priya", "Ship it")
  expect tab.is_visible(reason) and tab.value("Comment") == "Ship it"
  tab.click("Cancel")
  expect kept(tab).reports == before
}

test "a stand-in can't be signed off, but the library that's repaired can" {
  set_time_limit(120s)
  tab = open_tab("/")
  start_release(tab, "2.0")
  text = damage(tab)
  expect_no_signing(tab, in_stand_in)
  tab.click("Requirements")
  add_requirement(tab)
  tab.reload()
  expect_no_signing(tab, in_stand_in)
  repair(tab, text)
  sign_off(tab, "Priya", "Ship it")
  expect tab.texts(css(".proven")) == ["0 of 6 requirements proven"]
  expect tab.texts(css(".totals li"))[1] == "9 to retest"
  expect kept(tab).reports.size == 1 and tab.count(css(".unreadable")) == 1
}

test "a failure that can't be read stops a signing" {
  set_time_limit(120s)
  tab = open_tab("/")
  start_release(tab, "2.0", only: [])
  fail_case(tab, 2)
  tab.store_file("runs/{kept(tab).runs[13].id}", "damaged")
  tab.reload()
  expect_no_signing(tab, incomplete)
}

type Loss = a_result | a_release | a_report | the_library | the_library_twice

test "whatever can't be read, signing waits until that's been dealt with" {
  set_time_limit(300s)
  tab = open_tab("/")
  start_release(tab, "2.0")
  start_release(tab, "2.1")
  sign_off(tab, "Priya", "The first")
  whole = kept(tab)
  loss = Loss.all[each(0..5)]
  match loss {
    :a_result => tab.store_file("runs/sample-8", "damaged")
    :a_release => tab.store_file(release_key(whole.releases[1]), "damaged")
    :a_report => tab.store_file("reports/{whole.reports[0].id}", "damaged")
    :the_library => _ = damage(tab)
    :the_library_twice => {
      _ = damage(tab)
      write_case(tab, "Gift card", "Pay with a gift card")
      _ = damage(tab)
      click_each(tab, [css(".unreadable:nth-child(2) button", text: "Discard it…"), "Discard"])
    }
  }

  tab.reload()
  is_stand_in = loss is :the_library | :the_library_twice
  expect_no_signing(tab, if is_stand_in { in_stand_in } else { incomplete })
  if is_stand_in { click_each(tab, ["Discard it…", "Discard"]) } else { open_backup(tab, whole) }
  sign_off(tab, "Priya", "The second")
  expect kept(tab).reports.map(report => report.comment) == ["The second", "The first"]
}

test "taking back a release that came in a file leaves nothing incomplete" {
  set_time_limit(120s)
  tab = open_tab("/")
  start_release(tab, "2.0")
  open_file(tab, download_text(tab))
  take_back(tab)
  tab.reload()
  expect tab.has_text(css("main"), "There are no releases yet.")
  expect tab.count(css("main > [role=alert]")) == 0
  start_release(tab, "2.1")
  sign_off(tab, "Priya", "Ship it")
  expect tab.texts(css("h1, .comment")) == ["Release 2.1", "Ship it"]
}
