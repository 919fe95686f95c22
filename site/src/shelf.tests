import json
import test_tabs { BrowserTab, css, open_tab, wait }
import ./gestures {
  add_requirement, click_each, damage, download, kept, load_sample, open_backup, open_edited_sample,
  open_file, pass_case, retype_sign_in, sign_off, start_empty, start_release, tally, write_case,
}
import ./rules/cases { Case }
import ./rules/fixtures { own }
import ./rules/sample

with test_tabs

const no_room = "That change wasn't made, since this browser has no room for it."

// What each warning gives as its download.
fn offered(tab: BrowserTab) -> List<Text> {
  List.filled_by(tab.count(css(".unreadable")), at => {
    tab.click(css(".unreadable:nth-child({at + 1}) button", text: "Download the text"))
    tab.downloads().last()?.text() else panic("nothing was downloaded")
  })
}

test "a library that can't be read can be downloaded until its user agrees to discard it" {
  set_time_limit(120s)
  tab = open_tab("/")
  text = damage(tab)
  expect offered(tab) == [text]
  write_case(tab, "Look around", "Look")
  expect kept(tab).library.cases.size == 1 and offered(tab) == [text]
  load_sample(tab)
  before = kept(tab)
  expect offered(tab) == [text]
  click_each(tab, ["Discard it…", "Cancel"])
  expect offered(tab) == [text]
  click_each(tab, ["Discard it…", "Discard"])
  expect tab.count(css("main > [role=alert]")) == 0
  expect kept(tab) == before and before.library.cases.size == 8 and before.runs.size == 13
  expect tab.count(css("main > [role=alert]")) == 0
}

test "it outlasts replacing everything before any edit" {
  tab = open_tab("/")
  text = damage(tab)
  load_sample(tab)
  expect offered(tab) == [text]
  expect kept(tab).library.cases.size == 8 and offered(tab) == [text]
}

type Happening = an_edit | replacement | refused_saves | damage_before_edit | damage_before_undo

test "after any two happenings, each tab offers every text that wasn't discarded" {
  set_time_limit(300s)
  (tab, other) = (open_tab("/"), open_tab("/"))

  // The storage library leaves its own copy under this key, as it did in earlier versions.
  var expected: List<Text> = [" An “older” one\r\n", `{"cases":`]
  tab.store(:unsent, "library.unread", expected[0])
  tab.store(:unsent, "library", expected[1])
  for turn in 0..2 {
    // The first is empty.
    another = "?".repeat(turn)
    wait(1s)
    match Happening.all[each(0..5)] {
      :an_edit => add_requirement(other)
      :replacement => start_empty(tab)
      :refused_saves => {
        tab.set_storage_full(true)
        load_sample(tab)
        tab.click("Close")
        add_requirement(tab)
        tab.set_storage_full(false)
        tab.reload()
      }
      :damage_before_edit => {
        add_requirement(tab)
        tab.store(:unsent, "library", another, is_heard: false)
        expected.push(another)
        add_requirement(tab)
      }
      :damage_before_undo => {
        add_requirement(tab)
        tab.click(css("article:last-child [aria-label^=More]"))
        tab.click("Delete")
        tab.store(:unsent, "library", another, is_heard: false)
        expected.push(another)
        tab.click("Undo")
      }
    }

    wait(1s)
    expect offered(tab).sorted() == expected.sorted()
  }

  discarded = offered(other)[0]
  click_each(other, [css(".unreadable:first-child button", text: "Discard it…"), "Discard"])
  expected.retain(text => text != discarded)
  wait(1s)
  other.reload()
  for each_tab in [tab, other] { expect offered(each_tab).sorted() == expected.sorted() }
}

test "discarding it before any edit leaves the results, and doesn't bring in the sample" {
  tab = open_tab("/")
  if each(true, false) { start_empty(tab) }
  _ = damage(tab)
  before = kept(tab)
  click_each(tab, ["Discard it…", "Discard"])
  expect offered(tab) == []
  expect kept(tab) == before and offered(tab) == []
}

test "a yes discards just the text that was asked about, whatever has been saved since" {
  tab = open_tab("/")
  _ = damage(tab)
  tab.click("Discard it…")
  load_sample(open_tab("/"))
  is_damaged_again = each(true, false)
  if is_damaged_again { tab.store(:unsent, "library", "newer") }
  tab.click("Discard")
  cases = kept(tab).library.cases.size
  if is_damaged_again {
    expect offered(tab) == ["newer"]
  } else {
    expect offered(tab) == [] and cases == 8
  }
}

test "with no room at all, an edit is refused, and can be saved once there is some" {
  tab = open_tab("/")
  text = damage(tab)
  tab.set_storage_full(true)
  add_requirement(tab)
  expect tab.has_text(css("body"), "That change wasn't made")
  tab.set_storage_full(false)
  tab.click("Save")
  expect kept(tab).library.requirements.size == 1 and offered(tab) == [text]
}

test "a text that won't fit twice is kept beside a small library, and outlasts one that's too large" {
  set_time_limit(240s)
  tab = open_tab("/")
  text = "x".repeat(5_200_000)
  tab.store(:unsent, "library", text)
  tab.reload()
  long = "words ".repeat(10_000)
  open_edited_sample(tab, "A refusal never says", long)
  expect tab.is_visible("This browser has no room for this file, so nothing was changed.")
  tab.click("Close")
  add_requirement(tab)
  expect not tab.is_visible(no_room)
  tab.click("New requirement")
  tab.paste("Title", long)
  tab.click("Save")
  expect tab.is_visible(no_room)
  after = kept(tab)
  expect after.library.requirements.size == 1 and after.runs.size == 13
  expect offered(tab) == [text]
}

test "with no library stored, edits that the browser wouldn't save add up, and outlast a discard" {
  tab = open_tab("/")
  tab.store(:unsent, "library.unread", "damaged")
  tab.store(:unsent, "library", none)
  tab.reload()
  tab.set_storage_full(true)
  for _ in 0..2 { add_requirement(tab) }
  expect tab.has_text(css("main"), "wouldn't save your latest changes")
  click_each(tab, ["Discard it…", "Discard"])
  tab.set_storage_full(false)
  add_requirement(tab)
  expect not tab.has_text(css("main"), "wouldn't save your latest changes")
  expect kept(tab).library.requirements.size == 3
}

test "a repaired text opens as the library in a download, with its results" {
  tab = open_tab("/")
  text = damage(tab)
  open_file(tab, json.encode(kept(tab)).replace(json.encode(Library()), text + "}"))
  expect tally(tab) == ["9", "3", "1", "1"]
}

test "a tab that was open when the text went bad warns, and keeps the library that it had read" {
  set_time_limit(120s)
  tab = open_tab("/")
  before = kept(tab)
  tab.store(:unsent, "library", "damaged")
  wait(1s)
  warned_of = offered(tab)
  if each(true, false) { add_requirement(tab) } else { click_each(tab, ["Discard it…", "Discard"]) }
  expect kept(tab).library.cases == before.library.cases
  expect warned_of == ["damaged"]
}

// Two tabs on a library that leaves about 8,000 characters free.
fn open_full() -> (BrowserTab, BrowserTab) {
  var full = sample.bookshop(Moment.epoch())
  _ = full.library.add_case(Case("Filler", [own("word ".repeat(1_046_000))]))
  tab = open_tab("/")
  open_backup(tab, full)
  (tab, open_tab("/"))
}

test "a case that doesn't fit is refused, and takes no id from another tab's case" {
  set_time_limit(400s)
  (tab, other) = open_full()
  long = "word".repeat(5000)
  write_case(tab, "Long", long)
  expect tab.is_visible(no_room) and tab.value("Step 1") == long
  write_case(other, "Return a book", "Return it", covering: "R-6")
  expect other.address() == "/cases/10"
  pass_case(other, 10)
  tab.type("Step 1", "Go")
  tab.click("Save")
  expect tab.address() == "/cases/11"
  pass_case(tab, 11)
  for is_reloaded in [false, true] {
    for each_tab in [tab, other] {
      if is_reloaded { each_tab.reload() }
      expect tally(each_tab) == ["11", "3", "1", "2"]
      expect each_tab.texts(css("[aria-label=R-6] .proof")) == ["Proven"]
      for title in ["Return a book TC-10", "Long TC-11"] {
        click_each(each_tab, ["Cases", title])
        expect each_tab.texts(css(".standing, .past-run .pill")) == ["Passed", "Passed"]
      }
    }
  }
}

test "after an edit that doesn't fit, a tab signs what's saved, and hears of a replacement" {
  set_time_limit(400s)
  (tab, other) = open_full()
  start_release(tab, "2.0", only: [])
  click_each(tab, ["Requirements", "New requirement"])
  tab.type("Title", "Long")
  tab.paste("Detail", "word".repeat(5000))
  tab.click("Save")
  expect tab.is_visible(no_room)
  tab.click("Cancel")
  retype_sign_in(other, step: "Choose Log in")
  other.click("Save")
  sign_off(tab, "Priya", "Ship it")
  expect tab.texts(css(".proven")) == ["1 of 6 requirements proven"]
  expect tab.texts(css(".totals li"))[..5]
    == ["6 passed", "0 to retest", "6 stale", "1 failed", "2 not run"]
  expect download(tab).reports[0].requirements[0].state == :stale
  click_each(tab, ["Requirements", "Gather 9 to run"])
  tab.type("Note", "Slow to load")
  load_sample(other)
  wait(1s)
  expect tab.has_text(css(".ended"), "The library was replaced in another tab")
  expect tab.has_text(css(".ended"), "Slow to load")
}
