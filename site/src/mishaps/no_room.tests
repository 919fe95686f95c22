// A browser that has no room for a change, or that stores nothing at all.
import test_tabs { BrowserTab, css, open_tab, wait }
import ../gestures {
  add_requirement, click_each, download, fail_case, kept, load_sample, no_room, open_backup,
  open_edited_sample, open_storing_nothing, open_tested_release, pass_case, pass_open_attempt,
  retype_sign_in, sign_off, start_empty, start_release, tally, write_case,
}
import ../editors { Editor }
import ../rules/cases { Case }
import ../rules/fixtures { own }
import ../rules/sample

with test_tabs

// An edit that doesn't fit

test "a save that the browser refuses isn't called saved" {
  has_library = each(true, false)
  tab = if has_library { open_tab("/groups/3") } else { open_storing_nothing("/groups/3") }
  for is_full in [true, false] {
    tab.set_storage_full(is_full)
    tab.type("Step 3", "Press {is_full}")
    wait(10s)
    tab.click("Save")
    expect tab.has_text(css("body"), "has no room for it") == (is_full and has_library)
    expect tab.is_visible("Saved “Check out”.") != is_full
  }
}

table Change | button: Str {
  addition   | "Save"
  rewrite    | "Save"
  deletion   | "Delete"
  undo       | "Undo"
}

// Opens a new tab, in which a click on the change's button will make it.
fn Change.prepare(self, editor: Editor) -> BrowserTab {
  match self {
    :addition => editor.open_new("Mine")
    :rewrite => editor.open("Mine")
    :deletion => editor.offer_deletion()
    :undo => {
      tab = editor.offer_deletion()
      tab.click("Delete")
      tab
    }
  }
}

test "whatever change the browser has no room for, its tab goes on showing what's saved" {
  set_time_limit(300s)
  other = open_tab("/")
  (editor, change) = (Editor.all[each(0..3)], Change.all[each(0..4)])
  tab = change.prepare(editor)
  before = download(other)
  tab.set_storage_full(true)
  tab.click(change.button)
  tab.set_storage_full(false)
  expect tab.has_text(css("body"), "no room for it.")
  if change.button == "Save" { expect tab.value(editor.field) == "Mine" }
  if tab.count(css("dialog[open]")) > 0 { tab.click("Cancel") }
  expect download(tab) == before
  add_requirement(other)
  wait(1s)
  expect download(tab) == kept(other)
}

test "a double click on a Save that's refused gives the reason once" {
  tab = Editor.group.open("Mine")
  tab.set_storage_full(true)
  tab.double_click("Save")
  expect tab.count(css("[data-kind=error]")) == 1
}

// Two tabs on a library that leaves about 8,000 characters free.
fn open_full() -> (BrowserTab, BrowserTab) {
  var full = sample.bookshop(Moment.epoch())
  _ = full.library.add_case(Case("Filler", [own("word ".repeat(1_046_000))]))
  tab = open_tab("/")
  open_backup(tab, full)
  (tab, open_tab("/"))
}

test "a case that doesn't fit is refused, and takes no id from another tab's case" {
  set_time_limit(400s)
  (tab, other) = open_full()
  long = "word".repeat(5000)
  write_case(tab, "Long", long)
  expect tab.is_visible(no_room) and tab.value("Step 1") == long
  write_case(other, "Return a book", "Return it", covering: "R-6")
  expect other.address() == "/cases/10"
  pass_case(other, 10)
  tab.type("Step 1", "Go")
  tab.click("Save")
  expect tab.address() == "/cases/11"
  pass_case(tab, 11)
  for is_reloaded in [false, true] {
    for each_tab in [tab, other] {
      if is_reloaded { each_tab.reload() }
      expect tally(each_tab) == ["11", "3", "1", "2"]
      expect each_tab.texts(css("[aria-label=R-6] .proof")) == ["Proven"]
      for title in ["Return a book TC-10", "Long TC-11"] {
        click_each(each_tab, ["Cases", title])
        expect each_tab.texts(css(".standing, .past-run .pill")) == ["Passed", "Passed"]
      }
    }
  }
}

test "after an edit that doesn't fit, a tab signs what's saved, and hears of a replacement" {
  set_time_limit(400s)
  (tab, other) = open_full()
  start_release(tab, "2.0", only: [])
  click_each(tab, ["Requirements", "New requirement"])
  tab.type("Title", "Long")
  tab.paste("Detail", "word".repeat(5000))
  tab.click("Save")
  expect tab.is_visible(no_room)
  tab.click("Cancel")
  retype_sign_in(other, step: "Choose Log in")
  other.click("Save")
  sign_off(tab, "Priya", "Ship it")
  expect tab.texts(css(".proven")) == ["1 of 6 requirements proven"]
  expect tab.texts(css(".totals li"))[..5]
    == ["6 passed", "0 to retest", "6 stale", "1 failed", "2 not run"]
  expect download(tab).reports[0].requirements[0].state == :stale
  click_each(tab, ["Requirements", "Gather 9 to run"])
  tab.type("Note", "Slow to load")
  load_sample(other)
  wait(1s)
  expect tab.has_text(css(".ended"), "The library was replaced in another tab")
  expect tab.has_text(css(".ended"), "Slow to load")
}

// A file or a report that doesn't fit

test "a file that's too large for the browser doesn't cost the old library its results" {
  set_time_limit(180s)
  tab = open_tab("/")
  tab.click("Gather 5 to run")
  pass_open_attempt(tab)
  open_edited_sample(tab, "A refusal never says", "words ".repeat(1_000_000))
  expect tab.is_visible("This browser has no room for this file, so nothing was changed.")
  tab.reload()
  expect tally(tab) == ["10", "3", "0", "1"]
}

// The library and its results are saved apart, so either write can fail without the other. Old
// results also linger if the tab is killed, or if another tab was just recording one.
type Fault = library_refused | old_results_linger

test "however a replacement goes wrong, no library is left with another's results" {
  set_time_limit(120s)
  tab = open_tab("/")
  before = kept(tab)
  keys = before.runs.map(run => "runs/{run.id}")
  old_files = keys.map(key => tab.stored_file(key)?.body else panic("each result is a file"))
  fault = each(Fault.library_refused, Fault.old_results_linger)
  tab.set_storage_full(fault == :library_refused)
  is_emptied = each(true, false)
  if is_emptied { start_empty(tab) } else { open_edited_sample(tab, "sample-", "new-") }

  tab.set_storage_full(false)
  match fault {
    :library_refused => expect kept(tab) == before
    :old_results_linger => {
      for at, key in keys { tab.store_file(key, old_files[at]) }
      expect kept(tab).runs.map(run => run.id)
        == List.filled_by(if is_emptied { 0 } else { 13 }, at => "new-{at + 1}")
      tab.visit("/results/sample-1")
      expect tab.is_visible("There's no such result")
    }
  }
}

test "a report that can't be saved is reported as unsaved, for as long as it is" {
  tab = open_tested_release()
  tab.set_storage_full(true)
  sign_off(tab, "Priya", "Ship it")
  wait(1s)
  expect tab.has_text(css("main > [role=alert]"), "A signed report is among them.")
  tab.set_storage_full(false)
  sign_off(tab, "Priya", "Again")
  wait(1s)
  expect tab.count(css("main > [role=alert]")) == 0 and kept(tab).reports.size == 2
}

// A browser that has stored no library

test "a browser that keeps nothing can still show a file" {
  tab = open_storing_nothing("/")
  open_edited_sample(tab, "Press Place order", "Press Pay now")
  expect tally(tab) == ["12", "0", "1", "1"]
  expect tab.has_text(css("main"), "wouldn't save your latest changes")
}

test "the browser asks before a tab goes with an edit that it wouldn't save" {
  is_full = each(true, false)
  tab = if is_full { open_storing_nothing("/") } else { open_tab("/") }
  click_each(tab, ["More for R-1", "Delete"])
  tab.reload()
  expect tab.browser_messages().has("Leave site?") == is_full
}

test "with no library stored, edits that the browser wouldn't save add up, and outlast a discard" {
  tab = open_tab("/")
  tab.store(:unsent, "library.unread", "damaged")
  tab.store(:unsent, "library", none)
  tab.reload()
  tab.set_storage_full(true)
  for _ in 0..2 { add_requirement(tab) }
  expect tab.has_text(css("main"), "wouldn't save your latest changes")
  click_each(tab, ["Discard it…", "Discard"])
  tab.set_storage_full(false)
  add_requirement(tab)
  expect not tab.has_text(css("main"), "wouldn't save your latest changes")
  expect kept(tab).library.requirements.size == 3
}

test "a tab that could store nothing edits by itself, but only until another tab saves a library" {
  set_time_limit(120s)
  tab = open_storing_nothing("/")
  for _ in 0..2 { add_requirement(tab) }
  start_release(tab, "2.0")
  tab.set_storage_full(false)
  other = open_tab("/")
  before = kept(other).library
  if each(true, false) {
    tab.click("Requirements")
    add_requirement(tab)
  } else {
    sign_off(tab, "Priya", "Ship it")
  }

  expect tab.has_text(css("body"), "Another tab has saved a library")
  tab.click("Cancel")
  own = download(tab)
  expect own.library.requirements.size == 8 and own.reports.is_empty()
  expect kept(other).library == before
}

test "two tabs that can't store their libraries don't share a result between their new cases" {
  set_time_limit(120s)
  (tab, other) = (open_tab("/"), open_tab("/"))
  tab.store(:unsent, "library", none)
  tab.set_storage_full(true)
  for each_tab in [tab, other] {
    each_tab.reload()
    write_case(each_tab, "New", "Look")
  }

  tab.set_storage_full(false)
  fail_case(tab, 9)
  wait(1s)
  expect tally(tab) == ["0", "0", "1", "0"] and tally(other) == ["0", "0", "0", "1"]
}
