import json
import test_tabs { BrowserTab, css, open_tab, wait }
import ./gestures {
  add_requirement, click_each, damage, kept, open_edited_sample, open_file, tally,
}

with test_tabs

// What each warning gives as its download.
fn offered(tab: BrowserTab) -> List<Text> {
  List.filled_by(tab.count(css(".unreadable")), at => {
    tab.click(css(".unreadable:nth-child({at + 1}) button", text: "Download the text"))
    tab.downloads().last()?.text() else panic("nothing was downloaded")
  })
}

fn load_sample(tab: BrowserTab) { click_each(tab, ["Your data", "Load the sample", "Replace"]) }

test "a library that can't be read can be downloaded until its user agrees to discard it" {
  set_time_limit(120s)
  tab = open_tab("/")
  text = damage(tab)
  expect offered(tab) == [text]
  tab.visit("/cases/new")
  tab.type("Title", "Look around")
  tab.type("Step 1", "Look")
  tab.click("Save")
  expect kept(tab).library.cases.size == 1 and offered(tab) == [text]
  load_sample(tab)
  before = kept(tab)
  expect offered(tab) == [text]
  click_each(tab, ["Discard it…", "Cancel"])
  expect offered(tab) == [text]
  click_each(tab, ["Discard it…", "Discard"])
  expect tab.count(css("main > [role=alert]")) == 0
  expect kept(tab) == before and before.library.cases.size == 8 and before.runs.size == 13
  expect tab.count(css("main > [role=alert]")) == 0
}

test "it outlasts replacing everything before any edit" {
  tab = open_tab("/")
  text = damage(tab)
  load_sample(tab)
  expect offered(tab) == [text]
  expect kept(tab).library.cases.size == 8 and offered(tab) == [text]
}

type Happening = an_edit | replacement | refused_saves | damage_before_edit | damage_before_undo

test "after any two happenings, each tab offers every text that wasn't discarded" {
  set_time_limit(300s)
  (tab, other) = (open_tab("/"), open_tab("/"))

  // The storage library leaves its own copy under this key, as it did in earlier versions.
  var expected: List<Text> = [" An “older” one\r\n", `{"cases":`]
  tab.store(:unsent, "library.unread", expected[0])
  tab.store(:unsent, "library", expected[1])
  for turn in 0..2 {
    // The first is empty.
    another = "?".repeat(turn)
    wait(1s)
    match Happening.all[each(0..5)] {
      :an_edit => add_requirement(other)
      :replacement => click_each(tab, ["Your data", "Start empty", "Replace"])
      :refused_saves => {
        tab.set_storage_full(true)
        click_each(tab, ["Your data", "Load the sample", "Replace", "Close"])
        add_requirement(tab)
        tab.set_storage_full(false)
        tab.reload()
      }
      :damage_before_edit => {
        add_requirement(tab)
        tab.store(:unsent, "library", another, is_heard: false)
        expected.push(another)
        add_requirement(tab)
      }
      :damage_before_undo => {
        add_requirement(tab)
        tab.click(css("article:last-child [aria-label^=More]"))
        tab.click("Delete")
        tab.store(:unsent, "library", another, is_heard: false)
        expected.push(another)
        tab.click("Undo")
      }
    }

    wait(1s)
    expect offered(tab).sorted() == expected.sorted()
  }

  discarded = offered(other)[0]
  click_each(other, [css(".unreadable:first-child button", text: "Discard it…"), "Discard"])
  expected.retain(text => text != discarded)
  wait(1s)
  other.reload()
  for each_tab in [tab, other] { expect offered(each_tab).sorted() == expected.sorted() }
}

test "discarding it before any edit leaves the results, and doesn't bring in the sample" {
  tab = open_tab("/")
  if each(true, false) { click_each(tab, ["Your data", "Start empty", "Replace"]) }
  _ = damage(tab)
  before = kept(tab)
  click_each(tab, ["Discard it…", "Discard"])
  expect offered(tab) == []
  expect kept(tab) == before and offered(tab) == []
}

test "a yes discards just the text that was asked about, whatever has been saved since" {
  tab = open_tab("/")
  _ = damage(tab)
  tab.click("Discard it…")
  load_sample(open_tab("/"))
  is_damaged_again = each(true, false)
  if is_damaged_again { tab.store(:unsent, "library", "newer") }
  tab.click("Discard")
  cases = kept(tab).library.cases.size
  if is_damaged_again {
    expect offered(tab) == ["newer"]
  } else {
    expect offered(tab) == [] and cases == 8
  }
}

test "with no room at all, an edit is refused, and can be saved once there is some" {
  tab = open_tab("/")
  text = damage(tab)
  tab.set_storage_full(true)
  add_requirement(tab)
  expect tab.has_text(css("body"), "That change wasn't made")
  tab.set_storage_full(false)
  tab.click("Save")
  expect kept(tab).library.requirements.size == 1 and offered(tab) == [text]
}

test "a text that won't fit twice is kept beside a small library, and outlasts one that's too large" {
  set_time_limit(240s)
  tab = open_tab("/")
  text = "x".repeat(5_200_000)
  tab.store(:unsent, "library", text)
  tab.reload()
  long = "words ".repeat(10_000)
  open_edited_sample(tab, "A refusal never says", long)
  expect tab.is_visible("This browser has no room for this file, so nothing was changed.")
  tab.click("Close")
  add_requirement(tab)
  expect not tab.has_text(css("main"), "wouldn't save your latest changes")
  tab.click("New requirement")
  tab.paste("Title", long)
  tab.click("Save")
  expect tab.has_text(css("main"), "wouldn't save your latest changes")
  after = kept(tab)
  expect after.library.requirements.size == 1 and after.runs.size == 13
  expect offered(tab) == [text]
}

test "edits that the browser wouldn't save add up, and outlast a discard" {
  tab = open_tab("/")
  _ = damage(tab)
  load_sample(tab)
  tab.set_storage_full(true)
  for _ in 0..2 { add_requirement(tab) }
  click_each(tab, ["Discard it…", "Discard"])
  tab.set_storage_full(false)
  add_requirement(tab)
  expect kept(tab).library.requirements.size == 9
}

test "a repaired text opens as the library in a download, with its results" {
  tab = open_tab("/")
  text = damage(tab)
  open_file(tab, json.encode(kept(tab)).replace(json.encode(Library()), text + "}"))
  tab.click("Replace")
  expect tally(tab) == ["9", "3", "1", "1"]
}

test "a tab that was open when the text went bad warns, and keeps the library that it had read" {
  set_time_limit(120s)
  tab = open_tab("/")
  before = kept(tab)
  tab.store(:unsent, "library", "damaged")
  wait(1s)
  warned_of = offered(tab)
  if each(true, false) { add_requirement(tab) } else { click_each(tab, ["Discard it…", "Discard"]) }
  expect kept(tab).library.cases == before.library.cases
  expect warned_of == ["damaged"]
}
