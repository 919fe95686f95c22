// Gathering a round, and working through it with the mouse or the keys.
import test_tabs { css, open_tab, wait }
import ../gestures { open_first_sheet, pass_open_attempt, tally, tick }

with test_tabs

test "gathering picks what failed, went stale or was never run, and passing it proves more" {
  tab = open_tab("/")
  tab.click("Gather 5 to run")
  expect tab.texts(css(".queue small")) == [
    "TC-4.2 Zero copies",
    "TC-6.1 Visa",
    "TC-6.2 Mastercard",
    "TC-7.1 No funds",
    "TC-8.2 Expired code",
  ]
  for done in 0..5 {
    expect tab.is_visible("{done} of 5 done")
    pass_open_attempt(tab)
  }

  expect tab.is_visible("Nothing in the library needs running.")
  expect tally(tab) == ["14", "0", "0", "0"]
  expect tab.texts(css("h1")) == ["5 of 6 requirements proven"]
}

test "a failure is recorded with its step, its note and its tester, and outranks an earlier pass" {
  tab = open_first_sheet()
  tab.type("Your name", "Noor")
  tick(tab, 1)
  tab.click("Fail…")
  tab.type("What happened instead", "It hangs")
  tab.click("Record the failure")
  expect tally(tab) == ["8", "3", "2", "1"]
  tab.click("Results")
  expect tab.texts(css("tbody tr:last-child > :nth-child(3)")) == ["Superseded"]
  tab.click(css("tbody tr:first-child a"))
  expect tab.is_visible("Failed at step 2") and tab.is_visible("It hangs")
  expect tab.has_text(css(".signature"), "Noor")
  expect tab.texts(css(".step small")) == ["Not reached"]
}

test "a double click on Pass records one result" {
  tab = open_tab("/")
  tab.click("Gather 3 to run for R-4")
  expect tab.is_disabled("Pass")
  tick(tab, 8)
  tab.double_click("Pass")
  expect tab.is_visible("1 of 3 done")
}

test "a variation can be run from the keyboard, but not passed early" {
  tab = open_tab("/cases/2")
  tab.click("Run this case")
  for key in ["k", "j", "j", "j", "k", "p"] { tab.press(key) }
  expect tab.is_visible("0 of 1 done")
  for key in ["j", "p"] { tab.press(key) }
  expect tab.is_visible("That's the round finished")
}

test "two tabs can share a round" {
  tab = open_tab("/")
  tab.click("Gather 5 to run")
  other = open_tab("/run")
  other.click("Run TC-8.2")
  tick(tab, 3)
  tick(other, 3)
  tab.click("Pass")
  other.click("Pass")
  wait(1s)
  for each_tab in [tab, other] {
    expect each_tab.texts(css("[aria-label=Done] small"))
      == ["TC-4.2 Zero copies", "TC-8.2 Expired code"]
  }
}

test "a finished round counts only its own results, which go first in their case's history" {
  tab = open_tab("/")
  tab.click("Gather 1 to run for R-3")
  expect tab.texts(css("nav .badge")) == ["1 left"]
  pass_open_attempt(tab)
  expect tab.texts(css(".legend b")) == ["1", "0", "0", "0"]
  tab.visit("/cases/4?row=2")
  expect tab.texts(css(".past-run .pill")) == ["Passed", "Failed at step 3"]
}

test "an edit can't be undone once something has been run" {
  tab = open_tab("/groups/3")
  tab.type("Step 3", "Press Buy")
  tab.click("Save")
  tab.click("Gather 3 to run")
  expect tab.is_visible("Undo")
  pass_open_attempt(tab)
  wait(1s)
  expect not tab.is_visible("Undo")
}

test "holding P doesn't also pass a variation that was ticked and then skipped" {
  tab = open_first_sheet()
  tick(tab, 3)
  tab.click("Skip")
  tick(tab, 3)
  tab.key_down("p")
  tab.key_repeat("p")
  expect tab.is_visible("1 of 2 done")
}

test "no key that's held records more than it would if it were tapped" {
  set_time_limit(120s)
  tab = open_first_sheet()
  for key in ["j", "j", "j", "s", "j", "j", "j"] { tab.press(key) }
  tab.focus("Pass")
  held = each("j", "k", "p", "f", "s", "enter")
  tab.key_down(held)
  done = tab.texts(css("[aria-label=Done] small"))
  for _ in 0..3 { tab.key_repeat(held) }
  expect tab.texts(css("[aria-label=Done] small")) == done
}
