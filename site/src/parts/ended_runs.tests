// Runs that end because another tab replaces everything.
import test_tabs { css, open_tab, wait }
import ../gestures {
  click_each, go_to_run, kept, load_sample, open_first_sheet, pass_open_attempt, start_empty, tally,
  tick, write_case,
}

with test_tabs

const replaced_notice =
  "The library was replaced in another tab, so the run of “Sign in and be greeted” wasn't recorded."

test "a run that another tab ends is named, with its note, until that's dismissed" {
  tab = open_first_sheet()
  tab.type("Note", "Slow to load")
  other = open_tab("/run")
  other.type("Note", "Mine")
  start_empty(other)
  wait(1s)
  for _ in 0..2 {
    expect tab.texts(css(".ended p")) == [replaced_notice] and not tab.is_visible("Pass")
    expect tab.texts(css(".ended blockquote")) == ["Slow to load"]
    tab.reload()
  }

  tab.click("Dismiss")
  for each_tab in [tab, other] {
    go_to_run(each_tab)
    expect each_tab.count(css(".ended")) == 0
    expect kept(each_tab).runs.is_empty() and each_tab.count(css(".ended")) == 0
  }
}

type Sequel = another_run | replaced_again | replaced_here

test "wherever the tester was, and whatever comes next, Run shows each ended sheet's note" {
  set_time_limit(240s)
  tab = open_tab("/")
  tab.click("Gather 5 to run")
  tab.type("Note", "First")
  tab.click("Skip")
  tick(tab, 1)
  tab.click("Skip")
  tab.type("Note", "Third")
  tab.click("Skip")
  if each(true, false) { tab.click("Cases") }
  other = open_tab("/")
  load_sample(other)
  wait(1s)
  match Sequel.all[each(0..3)] {
    :another_run => {
      click_each(tab, ["Requirements", "Gather 5 to run"])
      expect tab.value("Note") == ""
      pass_open_attempt(tab)
    }
    :replaced_again => start_empty(other)
    :replaced_here => start_empty(tab)
  }

  wait(1s)
  tab.visit("/run")
  expect tab.texts(css(".ended small"))
    == ["TC-7.1 No funds", "TC-4.2 Zero copies", "TC-6.2 Mastercard"]
  expect tab.texts(css(".ended blockquote")) == ["First", "Third"]

  // The tab asks before it goes with the notes, but not once they've been dismissed.
  tab.click("Dismiss")
  tab.reload()
  expect tab.browser_messages() == ["Leave site?"]
}

test "a pass just before the tab hears of a replacement leaves a notice too" {
  tab = open_first_sheet()
  tick(tab, 3)
  tab.store(:unsent, "library", `{"identity": "another"}`, is_heard: false)
  tab.click("Pass")
  expect tab.texts(css(".ended p")) == [replaced_notice]
}

test "a failure that was being written for a replaced library isn't offered for the next run" {
  tab = open_tab("/cases/2")
  click_each(tab, ["Run this case", "Fail…"])
  expect tab.is_visible("Record the failure")
  load_sample(open_tab("/"))
  wait(1s)
  tab.click("Gather 5 to run")
  expect not tab.is_visible("Record the failure")
}

test "a run that's under way in another tab doesn't get into the library that replaces its own" {
  (tab, other) = (open_tab("/cases/1"), open_tab("/"))
  tab.click("Run 2 variations")
  tick(tab, 1)
  is_set_aside = each(false, true)
  if is_set_aside { tab.click("Skip") }
  expect tab.is_visible("Pass")
  start_empty(other)
  write_case(other, "Look around", "Look")
  wait(1s)
  expect tab.is_visible("Nothing has been gathered") and not tab.is_visible("Pass")
  tab.visit("/cases/1")
  tab.click("Run this case")
  expect tab.texts(css(".instruction")) == ["Look"]
  pass_open_attempt(tab)
  expect tally(tab) == ["1", "0", "0", "0"]
}
