// A saved library that can't be read: its text, the stand-in that's shown for it, and its repair.
import json
import test_tabs { BrowserTab, css, open_tab, wait }
import ../gestures {
  add_requirement, click_each, damage, fail_case, go_to_run, kept, load_sample, no_room,
  open_backup, open_edited_sample, open_file, open_first_sheet, open_newest_result,
  open_tested_release, pass_case, release_names, repair, shown_wording, start_empty, start_release,
  take_back, tally, tick, ticked, write_case,
}
import ../rules/library { Library }

with test_tabs

// The text

// What each warning gives as its download.
fn offered(tab: BrowserTab) -> List<Text> {
  List.filled_by(tab.count(css(".unreadable")), at => {
    tab.click(css(".unreadable:nth-child({at + 1}) button", text: "Download the text"))
    tab.downloads().last()?.text() else panic("nothing was downloaded")
  })
}

test "a saved library that can't be read is reported, and isn't replaced by the sample" {
  tab = open_tab("/")
  tab.store(:unsent, "library", "damaged")
  tab.reload()
  expect tab.has_text(css("main > [role=alert]"), "can't be read")
  expect tab.stored(:unsent, "library") == "damaged"
}

test "a library that can't be read can be downloaded until its user agrees to discard it" {
  set_time_limit(120s)
  tab = open_tab("/")
  text = damage(tab)
  expect offered(tab) == [text]
  write_case(tab, "Look around", "Look")
  expect kept(tab).library.cases.size == 1 and offered(tab) == [text]
  load_sample(tab)
  before = kept(tab)
  expect offered(tab) == [text]
  click_each(tab, ["Discard it…", "Cancel"])
  expect offered(tab) == [text]
  click_each(tab, ["Discard it…", "Discard"])
  expect tab.count(css("main > [role=alert]")) == 0
  expect kept(tab) == before and before.library.cases.size == 8 and before.runs.size == 13
  expect tab.count(css("main > [role=alert]")) == 0
}

test "an unreadable text outlasts replacing everything before any edit" {
  tab = open_tab("/")
  text = damage(tab)
  load_sample(tab)
  expect offered(tab) == [text]
  expect kept(tab).library.cases.size == 8 and offered(tab) == [text]
}

type Happening = an_edit | replacement | refused_saves | damage_before_edit | damage_before_undo

test "after any two happenings, each tab offers every unreadable text that wasn't discarded" {
  set_time_limit(300s)
  (tab, other) = (open_tab("/"), open_tab("/"))

  // The storage library leaves its own copy under this key, as it did in earlier versions.
  var expected: List<Text> = [" An “older” one\r\n", `{"cases":`]
  tab.store(:unsent, "library.unread", expected[0])
  tab.store(:unsent, "library", expected[1])
  for turn in 0..2 {
    // The first is empty.
    another = "?".repeat(turn)
    wait(1s)
    match Happening.all[each(0..5)] {
      :an_edit => add_requirement(other)
      :replacement => start_empty(tab)
      :refused_saves => {
        tab.set_storage_full(true)
        load_sample(tab)
        tab.click("Close")
        add_requirement(tab)
        tab.set_storage_full(false)
        tab.reload()
      }
      :damage_before_edit => {
        add_requirement(tab)
        tab.store(:unsent, "library", another, is_heard: false)
        expected.push(another)
        add_requirement(tab)
      }
      :damage_before_undo => {
        add_requirement(tab)
        tab.click(css("article:last-child [aria-label^=More]"))
        tab.click("Delete")
        tab.store(:unsent, "library", another, is_heard: false)
        expected.push(another)
        tab.click("Undo")
      }
    }

    wait(1s)
    expect offered(tab).sorted() == expected.sorted()
  }

  discarded = offered(other)[0]
  click_each(other, [css(".unreadable:first-child button", text: "Discard it…"), "Discard"])
  expected.retain(text => text != discarded)
  wait(1s)
  other.reload()
  for each_tab in [tab, other] { expect offered(each_tab).sorted() == expected.sorted() }
}

test "discarding an unreadable text before any edit leaves the results, and brings in no sample" {
  tab = open_tab("/")
  if each(true, false) { start_empty(tab) }
  _ = damage(tab)
  before = kept(tab)
  click_each(tab, ["Discard it…", "Discard"])
  expect offered(tab) == []
  expect kept(tab) == before and offered(tab) == []
}

test "only the unreadable text that was asked about is discarded, whatever is saved since" {
  tab = open_tab("/")
  _ = damage(tab)
  tab.click("Discard it…")
  load_sample(open_tab("/"))
  is_damaged_again = each(true, false)
  if is_damaged_again { tab.store(:unsent, "library", "newer") }
  tab.click("Discard")
  cases = kept(tab).library.cases.size
  if is_damaged_again {
    expect offered(tab) == ["newer"]
  } else {
    expect offered(tab) == [] and cases == 8
  }
}

test "a tab that was open when its library became unreadable warns, and keeps what it had read" {
  set_time_limit(120s)
  tab = open_tab("/")
  before = kept(tab)
  tab.store(:unsent, "library", "damaged")
  wait(1s)
  warned_of = offered(tab)
  if each(true, false) { add_requirement(tab) } else { click_each(tab, ["Discard it…", "Discard"]) }
  expect kept(tab).library.cases == before.library.cases
  expect warned_of == ["damaged"]
}

test "with no room beside an unreadable text, an edit is refused, and is saved once there is some" {
  tab = open_tab("/")
  text = damage(tab)
  tab.set_storage_full(true)
  add_requirement(tab)
  expect tab.has_text(css("body"), "That change wasn't made")
  tab.set_storage_full(false)
  tab.click("Save")
  expect kept(tab).library.requirements.size == 1 and offered(tab) == [text]
}

test "an unreadable text that won't fit twice outlasts a small library and one that's too large" {
  set_time_limit(240s)
  tab = open_tab("/")
  text = "x".repeat(5_200_000)
  tab.store(:unsent, "library", text)
  tab.reload()
  long = "words ".repeat(10_000)
  open_edited_sample(tab, "A refusal never says", long)
  expect tab.is_visible("This browser has no room for this file, so nothing was changed.")
  tab.click("Close")
  add_requirement(tab)
  expect not tab.is_visible(no_room)
  tab.click("New requirement")
  tab.paste("Title", long)
  tab.click("Save")
  expect tab.is_visible(no_room)
  after = kept(tab)
  expect after.library.requirements.size == 1 and after.runs.size == 13
  expect offered(tab) == [text]
}

// The stand-in

test "a new case doesn't inherit the results of a library that can't be read" {
  tab = open_tab("/")
  tab.store(:unsent, "library", "damaged")
  tab.reload()
  write_case(tab, "Look around", "Look")
  expect tab.address() == "/cases/9" and tally(tab) == ["0", "0", "0", "1"]
}

test "a requirement that's added in place of a lost library is ticked in an earlier release too" {
  tab = open_tab("/")
  start_release(tab, "2.0", only: [3])
  start_release(tab, "2.1")
  _ = damage(tab)
  tab.click("Requirements")
  add_requirement(tab)
  take_back(tab)
  expect release_names(tab) == ["2.0"] and ticked(tab) == ["Every requirement is ticked to retest."]
}

test "a run whose library can't be read after a reload isn't blamed on another tab" {
  tab = open_first_sheet()
  tab.store(:unsent, "library", "damaged")
  tab.reload()
  if each(true, false) { load_sample(tab) }
  go_to_run(tab)
  expect tab.texts(css(".ended p")) == [
    "The saved library couldn't be read, so the run of “Sign in and be greeted” wasn't recorded.",
  ]
}

test "a sheet from one stand-in gives no result to the next one's case" {
  set_time_limit(120s)
  tab = open_tab("/")
  _ = damage(tab)
  write_case(tab, "Gift card", "Pay with a gift card")
  tab.click("Run this case")
  tick(tab, 1)
  _ = damage(tab)
  write_case(tab, "Wish list", "Add to a wish list")
  go_to_run(tab)
  expect shown_wording(tab) == ["Add to a wish list"]
  expect tab.texts(css(".ended p"))
    == ["The saved library couldn't be read, so the run of “Gift card” wasn't recorded."]
}

test "a release that's being edited isn't taken for replaced when its stand-in is first edited" {
  set_time_limit(120s)
  tab = open_tab("/")
  start_release(tab, "2.0")
  _ = damage(tab)
  tab.click("Edit")
  tab.type("Name", "2.0 beta")
  add_requirement(open_tab("/"))
  wait(1s)
  expect tab.count(css(".ticks input")) == 1 and tab.count(css("dialog [role=alert]")) == 0
  tab.click("Save")
  expect release_names(tab) == ["2.0 beta"]
  expect ticked(tab) == ["Every requirement is ticked to retest."]
}

// The repair

test "a repaired text opens as the library in a download, with its results" {
  tab = open_tab("/")
  text = damage(tab)
  open_file(tab, json.encode(kept(tab)).replace(json.encode(Library()), text + "}"))
  expect tally(tab) == ["9", "3", "1", "1"]
}

test "a download from while the library can't be read opens, with its releases, once it's repaired" {
  set_time_limit(120s)
  tab = open_tested_release(only: [2, 5])
  text = damage(tab)
  goes_on = each(false, true)
  if goes_on {
    start_release(tab, "2.1")
    write_case(tab, "Look around", "Look")
    tab.reload()
    pass_case(tab, 9)
  }

  taken = kept(tab)
  repair(tab, text)
  expect tally(tab) == if goes_on { ["0", "9", "3", "1", "1"] } else { ["8", "1", "3", "1", "1"] }
  expect kept(tab).releases.map(it => it.name) == taken.releases.map(it => it.name)
}

test "a failure from while the library couldn't be read is retired by a repair" {
  set_time_limit(180s)
  tab = open_tab("/")
  write_case(tab, "Return a book", "Return it", covering: "R-6")
  text = damage(tab)
  write_case(tab, "Gift card", "Pay with a gift card")
  fail_case(tab, 9, note: "Card refused")
  repair(tab, text)
  for is_reopened in [false, true] {
    if is_reopened { open_backup(tab, kept(tab)) }
    expect tally(tab) == ["9", "3", "1", "2"] and tab.is_visible("TC-9.1: Not run")
    expect tab.texts(css("[aria-label=R-6] .proof")) == ["Not proven yet"]
    tab.click("Results")
    expect tab.count(css("tbody tr")) == 14
    open_newest_result(tab)
    expect tab.texts(css("h1, .today h2, blockquote")) == ["Gift card", "Card refused", "Retired"]
    expect shown_wording(tab) == ["Pay with a gift card"] and not tab.is_visible("Open the case")
  }

  write_case(tab, "Next", "Pay with a gift card")
  expect tally(tab) == ["9", "3", "1", "3"]
}

test "an untick from while the library couldn't be read doesn't reach a repaired requirement" {
  set_time_limit(120s)
  tab = open_tab("/")
  text = damage(tab)
  for title in ["Gift cards", "Wish lists"] { add_requirement(tab, title) }
  start_release(tab, "2.0", only: [1])
  repair(tab, text)
  expect tab.texts(css("h1, .current-release"))
    == ["0 of 6 requirements proven", "Testing release 2.0"]
  expect tally(tab) == ["0", "9", "3", "1", "1"]
  expect ticked(tab) == ["Every requirement is ticked to retest."]
}

test "an untick from before the library was damaged outlasts its repair" {
  set_time_limit(120s)
  tab = open_tab("/")
  start_release(tab, "2.0", only: [3])
  repair(tab, damage(tab))
  expect tally(tab) == ["7", "2", "3", "1", "1"] and ticked(tab) == ["Ticked to retest: R-3."]
}

// Adds R-7 and TC-9, and TC-3.4 if there's a TC-3. Each library that does so gives out those ids.
fn add_twins(tab: BrowserTab, has_sample: Bool) {
  tab.click("Requirements")
  add_requirement(tab)
  write_case(tab, "Twin", "Look", covering: "R-7")
  if has_sample {
    tab.visit("/cases/3/edit")
    click_each(tab, ["Add a variation", "Save"])
  }
}

type Meanwhile = stand_in | second_stand_in | reopened_stand_in | earlier_backup

test "wherever work was done meanwhile, a repair leaves each status and tick as it was" {
  set_time_limit(400s)
  tab = open_tab("/")
  start_release(tab, "2.0", only: [3])
  backup = kept(tab)
  add_twins(tab, has_sample: true)
  before = (tally(tab), ticked(tab))
  text = damage(tab)
  meanwhile = Meanwhile.all[each(0..4)]
  if meanwhile == :earlier_backup { open_backup(tab, backup) }
  add_twins(tab, has_sample: meanwhile == :earlier_backup)
  tab.reload()
  pass_case(tab, 9)
  if meanwhile == :earlier_backup { pass_case(tab, 3) }
  click_each(tab, ["Releases", "Edit", css(".ticks label:last-child input"), "Save"])
  if meanwhile == :second_stand_in { _ = damage(tab) }
  if meanwhile == :reopened_stand_in { open_backup(tab, kept(tab)) }
  count = kept(tab).runs.size
  repair(tab, text)
  expect (tally(tab), ticked(tab)) == before and kept(tab).runs.size == count
}
