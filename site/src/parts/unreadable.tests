import json
import test_tabs { BrowserTab, css, open_tab }
import ../gestures {
  add_requirement, click_each, damage, kept, open_file, open_newest_result, repair, shown_wording,
  start_release, tally, write_case,
}
import ../rules/backup { Backup }

with test_tabs

fn reopen(tab: BrowserTab, contents: Backup) {
  open_file(tab, json.encode(contents))
  tab.click("Replace")
}

fn fail_shown_case(tab: BrowserTab, note: Str) {
  tab.click("Run this case")
  tab.type("Note", note)
  click_each(tab, ["Fail…", "Record the failure"])
}

fn ticked(tab: BrowserTab) -> List<Text> {
  tab.click("Releases")
  tab.texts(css(".ticked"))
}

test "a failure from while the library couldn't be read is retired by a repair" {
  set_time_limit(180s)
  tab = open_tab("/")
  write_case(tab, "Return a book", "Return it", covering: "R-6")
  text = damage(tab)
  write_case(tab, "Gift card", "Pay with a gift card")
  fail_shown_case(tab, "Card refused")
  repair(tab, text)
  for is_reopened in [false, true] {
    if is_reopened { reopen(tab, kept(tab)) }
    expect tally(tab) == ["9", "3", "1", "2"] and tab.is_visible("TC-9.1: Not run")
    expect tab.texts(css("[aria-label=R-6] .proof")) == ["Not proven yet"]
    tab.click("Results")
    expect tab.count(css("tbody tr")) == 14
    open_newest_result(tab)
    expect tab.texts(css("h1, .today h2, blockquote")) == ["Gift card", "Card refused", "Retired"]
    expect shown_wording(tab) == ["Pay with a gift card"] and not tab.is_visible("Open the case")
  }

  write_case(tab, "Next", "Pay with a gift card")
  expect tally(tab) == ["9", "3", "1", "3"]
}

test "an untick from while the library couldn't be read doesn't reach a repaired requirement" {
  set_time_limit(120s)
  tab = open_tab("/")
  text = damage(tab)
  for title in ["Gift cards", "Wish lists"] { add_requirement(tab, title) }
  start_release(tab, "2.0", only: [1])
  repair(tab, text)
  expect tab.texts(css("h1, .current-release"))
    == ["0 of 6 requirements proven", "Testing release 2.0"]
  expect tally(tab) == ["0", "9", "3", "1", "1"]
  expect ticked(tab) == ["Every requirement is ticked to retest."]
}

test "an untick from before the library was damaged outlasts its repair" {
  set_time_limit(120s)
  tab = open_tab("/")
  start_release(tab, "2.0", only: [3])
  repair(tab, damage(tab))
  expect tally(tab) == ["7", "2", "3", "1", "1"] and ticked(tab) == ["Ticked to retest: R-3."]
}
