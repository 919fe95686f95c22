import test_tabs { BrowserTab, css, open_tab, wait }
import ../gestures {
  click_each, fail_open_attempt, go_to_run, kept, load_sample, open_first_sheet, open_newest_result,
  pass_open_attempt, reword_sign_in, shown_wording, start_empty, start_release, take_back, tally,
  tick,
}

with test_tabs

test "gathering picks what failed, went stale or was never run, and passing it proves more" {
  tab = open_tab("/")
  tab.click("Gather 5 to run")
  expect tab.texts(css(".queue small")) == [
    "TC-4.2 Zero copies",
    "TC-6.1 Visa",
    "TC-6.2 Mastercard",
    "TC-7.1 No funds",
    "TC-8.2 Expired code",
  ]
  for done in 0..5 {
    expect tab.is_visible("{done} of 5 done")
    pass_open_attempt(tab)
  }

  expect tab.is_visible("Nothing in the library needs running.")
  expect tally(tab) == ["14", "0", "0", "0"]
  expect tab.texts(css("h1")) == ["5 of 6 requirements proven"]
}

test "a failure is recorded with its step, its note and its tester, and outranks an earlier pass" {
  tab = open_first_sheet()
  tab.type("Your name", "Noor")
  tick(tab, 1)
  tab.click("Fail…")
  tab.type("What happened instead", "It hangs")
  tab.click("Record the failure")
  expect tally(tab) == ["8", "3", "2", "1"]
  tab.click("Results")
  expect tab.texts(css("tbody tr:last-child > :nth-child(3)")) == ["Superseded"]
  tab.click(css("tbody tr:first-child a"))
  expect tab.is_visible("Failed at step 2") and tab.is_visible("It hangs")
  expect tab.has_text(css(".signature"), "Noor")
  expect tab.texts(css(".step small")) == ["Not reached"]
}

test "a double click on Pass records one result" {
  tab = open_tab("/")
  tab.click("Gather 3 to run for R-4")
  expect tab.is_disabled("Pass")
  tick(tab, 8)
  tab.double_click("Pass")
  expect tab.is_visible("1 of 3 done")
}

test "ticks and a note outlast a skip and a reload" {
  tab = open_tab("/cases/6")
  tab.click("Run 2 variations")
  tick(tab, 3)
  tab.type("Note", "Slow")
  tab.click("Skip")
  expect tab.count(css(".step :checked")) == 0 and tab.value("Note") == ""
  tab.reload()
  tab.click("Run TC-6.1")
  expect tab.count(css(".step :checked")) == 3 and tab.value("Note") == "Slow"
}

test "a variation can be run from the keyboard, but not passed early" {
  tab = open_tab("/cases/2")
  tab.click("Run this case")
  for key in ["k", "j", "j", "j", "k", "p"] { tab.press(key) }
  expect tab.is_visible("0 of 1 done")
  for key in ["j", "p"] { tab.press(key) }
  expect tab.is_visible("That's the round finished")
}

test "two tabs can share a round" {
  tab = open_tab("/")
  tab.click("Gather 5 to run")
  other = open_tab("/run")
  other.click("Run TC-8.2")
  tick(tab, 3)
  tick(other, 3)
  tab.click("Pass")
  other.click("Pass")
  wait(1s)
  for each_tab in [tab, other] {
    expect each_tab.texts(css("[aria-label=Done] small"))
      == ["TC-4.2 Zero copies", "TC-8.2 Expired code"]
  }
}

test "a finished round counts only its own results, which go first in their case's history" {
  tab = open_tab("/")
  tab.click("Gather 1 to run for R-3")
  expect tab.texts(css("nav .badge")) == ["1 left"]
  pass_open_attempt(tab)
  expect tab.texts(css(".legend b")) == ["1", "0", "0", "0"]
  tab.visit("/cases/4?row=2")
  expect tab.texts(css(".past-run .pill")) == ["Passed", "Failed at step 3"]
}

fn reword_and_return(tab: BrowserTab, instruction: Str) {
  tab.visit("/cases/2/edit")
  tab.type("Step 1", instruction)
  tab.click("Save")
  tab.visit("/run")
}

test "new wording is only picked up by starting over, before the first tick and after it" {
  tab = open_tab("/cases/2")
  tab.click("Run this case")
  reword_and_return(tab, "Knock")
  tab.click("Start over with the new steps")
  tick(tab, 1)
  reword_and_return(tab, "Ring")
  expect tab.texts(css(".instruction"))[0] == "Knock"
  tab.click("Start over with the new steps")
  expect tab.texts(css(".instruction"))[0] == "Ring" and tab.count(css(".step :checked")) == 0
}

const three_copies: List<Text> = [
  "Search for Emma and open the first match",
  "Press Add to basket",
  "The basket's count goes up by one",
  "Set its quantity to 3",
  "The total is $27.00",
]

fn change_expected_count(tab: BrowserTab) {
  tab.visit("/groups/2")
  tab.type("Expected after step 2", "The basket's count goes up by two")
  tab.click("Save")
}

test "a case, its sheet and its result show the same instructions and expected results" {
  tab = open_tab("/cases/4")
  expect shown_wording(tab) == three_copies
  tab.click("Run 2 variations")
  expect shown_wording(tab) == three_copies
  if each(true, false) { pass_open_attempt(tab) } else { fail_open_attempt(tab) }

  open_newest_result(tab)
  expect shown_wording(tab) == three_copies
  expect tab.texts(css("hgroup > *")) == ["Change a quantity", "TC-4.1 Three copies"]
}

test "a new expected result reopens a done variation, and its result keeps the old one" {
  tab = open_tab("/cases/4")
  tab.click("Run 2 variations")
  pass_open_attempt(tab)
  expect tab.is_visible("1 of 2 done")
  change_expected_count(tab)
  tab.visit("/run")
  expect tab.is_visible("0 of 2 done")
  tab.click("Results")
  expect tab.texts(css("tbody tr:first-child .pill")) == ["Passed, now stale"]
  open_newest_result(tab)
  expect shown_wording(tab) == three_copies and tab.texts(css(".today h2")) == ["Stale"]
  expect tab.texts(css("del")) == ["one"] and tab.texts(css("ins")) == ["two"]
  tab.click("Open the case")
  expect tab.texts(css(".past-run .pill")) == ["Passed, now stale"; 2]
}

test "a sheet keeps its expected results, and warns, if one is changed in the middle of a run" {
  tab = open_tab("/cases/4")
  tab.click("Run 2 variations")
  tick(tab, 1)
  change_expected_count(open_tab("/"))
  wait(1s)
  expect shown_wording(tab) == three_copies and tab.texts(css("ins")) == ["two"]
  tab.click("Start over with the new steps")
  expect shown_wording(tab)[2] == "The basket's count goes up by two"
}

test "an edit can't be undone once something has been run" {
  tab = open_tab("/groups/3")
  tab.type("Step 3", "Press Buy")
  tab.click("Save")
  tab.click("Gather 3 to run")
  expect tab.is_visible("Undo")
  pass_open_attempt(tab)
  wait(1s)
  expect not tab.is_visible("Undo")
}

test "finishing a run of the old steps doesn't make a pass of the new ones stale" {
  (tab, other) = (open_tab("/cases/2"), open_tab("/"))
  tab.click("Run this case")
  reword_and_return(other, "Knock")
  pass_open_attempt(other)
  wait(1s)
  expect tally(other) == ["9", "3", "1", "1"]
  pass_open_attempt(tab)
  expect tally(tab) == ["9", "3", "1", "1"]
  tab.click("Results")
  expect tab.texts(css("tbody tr > :nth-child(3)"))[..2] == ["Stale", "Counts"]
}

test "a failure that was being written for a replaced library isn't offered for the next run" {
  tab = open_tab("/cases/2")
  click_each(tab, ["Run this case", "Fail…"])
  expect tab.is_visible("Record the failure")
  load_sample(open_tab("/"))
  wait(1s)
  tab.click("Gather 5 to run")
  expect not tab.is_visible("Record the failure")
}

test "starting over with the new steps keeps the note" {
  tab = open_tab("/cases/2")
  tab.click("Run this case")
  tab.type("Note", "Slow")
  reword_and_return(tab, "Knock")
  tab.click("Start over with the new steps")
  expect tab.value("Note") == "Slow"
}

type Detour = skip | gather_again | reload | start_over

test "after any two detours a note reaches its result, and until then the tab asks before it goes" {
  set_time_limit(180s)
  tab = open_tab("/cases/4")
  tab.click("Run 2 variations")
  tab.type("Note", "Slow")
  for turn in 0..2 {
    match Detour.all[each(0..4)] {
      :skip => tab.click("Skip")
      :gather_again => click_each(tab, ["Requirements", "Gather 3 to run for R-4"])
      :reload => tab.reload()
      :start_over => {
        click_each(tab, ["Shared steps", "Edit Put a book in the basket"])
        tab.type("Step 2", "Press button {turn}")
        tab.click("Save")
        tab.visit("/run")
        tab.click("Start over with the new steps")
      }
    }

    asked = tab.browser_messages().size
    tab.visit("/cases/4")
    expect tab.browser_messages()[asked..] == ["Leave site?"]
    tab.click("Run 2 variations")
  }

  pass_open_attempt(tab)
  asked = tab.browser_messages().size
  expect kept(tab).runs.last()?.note == "Slow"
  expect tab.browser_messages().size == asked
}

test "holding P doesn't also pass a variation that was ticked and then skipped" {
  tab = open_first_sheet()
  tick(tab, 3)
  tab.click("Skip")
  tick(tab, 3)
  tab.key_down("p")
  tab.key_repeat("p")
  expect tab.is_visible("1 of 2 done")
}

test "no key that's held records more than it would if it were tapped" {
  set_time_limit(120s)
  tab = open_first_sheet()
  for key in ["j", "j", "j", "s", "j", "j", "j"] { tab.press(key) }
  tab.focus("Pass")
  held = each("j", "k", "p", "f", "s", "enter")
  tab.key_down(held)
  done = tab.texts(css("[aria-label=Done] small"))
  for _ in 0..3 { tab.key_repeat(held) }
  expect tab.texts(css("[aria-label=Done] small")) == done
}

const old_step = "Open the shop and choose Sign in"
const new_step = "Open the shop and choose Log in"

// The open sheet's first step, and whether it warns that today's wording is different.
fn sheet(tab: BrowserTab) -> (Text, Bool) {
  (tab.texts(css(".instruction"))[0], tab.is_visible("Start over with the new steps"))
}

test "a sheet with no tick keeps its steps and warns, and its result shows them" {
  tab = open_first_sheet()
  reword_sign_in(tab)
  go_to_run(tab)
  expect sheet(tab) == (old_step, true)
  tab.reload()
  expect sheet(tab) == (old_step, true)
  tab.click("Run TC-1.1")
  expect sheet(tab) == (old_step, true)
  pass_open_attempt(tab)
  expect tab.texts(css("[aria-label='Run TC-1.1'] .pill")) == ["Stale"]
  open_newest_result(tab)
  expect shown_wording(tab)[0] == old_step and tab.is_visible("TC-1.1 Customer")
}

test "starting over gives a sheet with no tick the new steps" {
  tab = open_first_sheet()
  reword_sign_in(tab)
  go_to_run(tab)
  tab.click("Start over with the new steps")
  expect sheet(tab) == (new_step, false)
  pass_open_attempt(tab)
  expect tab.texts(css("[aria-label='Run TC-1.1'] .pill")) == ["Passed"]
}

test "a skip lets a sheet with no tick go, and the next one keeps its steps" {
  tab = open_first_sheet()
  tab.click("Skip")
  reword_sign_in(tab)
  go_to_run(tab)
  expect tab.texts(css(".which")) == ["TC-1.2 Book club member"] and sheet(tab) == (old_step, true)
  tab.click("Run TC-1.1")
  expect sheet(tab) == (new_step, false)
  tab.click("Run TC-1.2")
  expect sheet(tab) == (new_step, false)
}

test "starting a run afresh, or gathering, lets a sheet with no tick go" {
  tab = open_first_sheet()
  reword_sign_in(tab)
  if each(true, false) {
    click_each(tab, ["Requirements", "Sign in and be greeted", "Run 2 variations"])
  } else {
    tab.click("Gather 6 to run")
  }

  expect tab.texts(css(".which")) == ["TC-1.1 Customer"] and sheet(tab) == (new_step, false)
}

test "whatever another tab does, and however the tester comes back, the open sheet is the same" {
  set_time_limit(180s)
  (tab, other) = (open_first_sheet(), open_tab("/cases/1"))
  followed = shown_wording(tab)
  if each(true, false) { click_each(other, ["More", "Delete"]) } else { reword_sign_in(other) }

  // The new round doesn't have the open sheet's variation.
  is_regathered = each(true, false)
  if is_regathered {
    click_each(other, ["Requirements", "Gather 3 to run for R-4"])
  }

  wait(1s)
  if each(true, false) {
    tick(tab, 1)
    tick(tab, 1)
  }

  tab.click("Cases")
  tab.back()
  expect shown_wording(tab) == followed
  tab.reload()
  expect shown_wording(tab) == followed
  if tab.is_visible("Run TC-1.1") { tab.click("Run TC-1.1") }
  pass_open_attempt(tab)
  open_newest_result(tab)
  expect shown_wording(tab) == followed
}

const replaced_notice =
  "The library was replaced in another tab, so the run of “Sign in and be greeted” wasn't recorded."

test "a run that another tab ends is named, with its note, until that's dismissed" {
  tab = open_first_sheet()
  tab.type("Note", "Slow to load")
  other = open_tab("/run")
  other.type("Note", "Mine")
  start_empty(other)
  wait(1s)
  for _ in 0..2 {
    expect tab.texts(css(".ended p")) == [replaced_notice] and not tab.is_visible("Pass")
    expect tab.texts(css(".ended blockquote")) == ["Slow to load"]
    tab.reload()
  }

  tab.click("Dismiss")
  for each_tab in [tab, other] {
    go_to_run(each_tab)
    expect each_tab.count(css(".ended")) == 0
    expect kept(each_tab).runs.is_empty() and each_tab.count(css(".ended")) == 0
  }
}

type Sequel = another_run | replaced_again | replaced_here

test "wherever the tester was, and whatever comes next, Run shows each ended sheet's note" {
  set_time_limit(240s)
  tab = open_tab("/")
  tab.click("Gather 5 to run")
  tab.type("Note", "First")
  tab.click("Skip")
  tick(tab, 1)
  tab.click("Skip")
  tab.type("Note", "Third")
  tab.click("Skip")
  if each(true, false) { tab.click("Cases") }
  other = open_tab("/")
  load_sample(other)
  wait(1s)
  match Sequel.all[each(0..3)] {
    :another_run => {
      click_each(tab, ["Requirements", "Gather 5 to run"])
      expect tab.value("Note") == ""
      pass_open_attempt(tab)
    }
    :replaced_again => start_empty(other)
    :replaced_here => start_empty(tab)
  }

  wait(1s)
  tab.visit("/run")
  expect tab.texts(css(".ended small"))
    == ["TC-7.1 No funds", "TC-4.2 Zero copies", "TC-6.2 Mastercard"]
  expect tab.texts(css(".ended blockquote")) == ["First", "Third"]

  // The tab asks before it goes with the notes, but not once they've been dismissed.
  tab.click("Dismiss")
  tab.reload()
  expect tab.browser_messages() == ["Leave site?"]
}

test "a pass just before the tab hears of a replacement leaves a notice too" {
  tab = open_first_sheet()
  tick(tab, 3)
  tab.store(:unsent, "library", `{"identity": "another"}`, is_heard: false)
  tab.click("Pass")
  expect tab.texts(css(".ended p")) == [replaced_notice]
}

// The standing and the release of each of the newest results.
fn newest_results(tab: BrowserTab, count: Int) -> List<Text> {
  tab.click("Results")
  tab.texts(css("tbody tr > :is(:nth-child(3), :nth-child(4))"))[..count * 2]
}

// The first tab has a sheet of TC-2.1 from 2.0, with one tick, and the second has started 2.1.
fn overtake_sheet() -> (BrowserTab, BrowserTab) {
  (tab, other) = (open_tab("/"), open_tab("/"))
  start_release(tab, "2.0")
  tab.visit("/cases/2")
  tab.click("Run this case")
  tick(tab, 1)
  expect tab.texts(css(".current-release")) == ["Testing release 2.0"]
    and tab.count(css(".outdated")) == 0
  start_release(other, "2.1")
  wait(1s)
  (tab, other)
}

test "a sheet stays in its release, and warns, until the tester starts over in the new one" {
  set_time_limit(120s)
  (tab, _) = overtake_sheet()
  for _ in 0..2 {
    expect tab.count(css(".step :checked")) == 1
    expect tab.texts(css(".current-release, .outdated p")) == [
      "Testing release 2.1",
      "2.1 has started since you began. This sheet belongs to 2.0, and so will its result.",
    ]
    tab.reload()
  }

  starts_over = each(false, true)
  if starts_over {
    tab.click("Start over in 2.1")
    expect tab.count(css(".step :checked, .outdated")) == 0
  }

  pass_open_attempt(tab)
  queue = if starts_over { "Done" } else { "To run" }
  expect tab.texts(css("[aria-label='{queue}'] .pill"))
    == [if starts_over { "Passed" } else { "Retest" }]
  expect newest_results(tab, 1) == if starts_over { ["Counts", "2.1"] } else { ["Retest", "2.0"] }
}

test "a sheet from an earlier release doesn't take the place of a later one's result" {
  set_time_limit(120s)
  (tab, other) = overtake_sheet()
  other_passes = each(false, true)
  other.visit("/cases/2")
  other.click("Run this case")
  for (each_tab, passes) in [(other, other_passes), (tab, not other_passes)] {
    if passes { pass_open_attempt(each_tab) } else { fail_open_attempt(each_tab) }
    wait(1s)
  }

  expect newest_results(tab, 2) == ["Superseded", "2.0", "Counts", "2.1"]
  tab.visit("/cases/2")
  expect tab.texts(css(".standing")) == [if other_passes { "Passed" } else { "Failed" }]
}

test "sheets from before the first release are kept by the same rules as for their wording" {
  tab = open_first_sheet()
  tab.type("Note", "Slow")
  tab.click("Skip")
  start_release(tab, "2.0")
  go_to_run(tab)
  expect tab.has_text(css(".outdated"), "belongs to no release")
  tab.click("Run TC-1.1")
  expect tab.has_text(css(".outdated"), "belongs to no release")
  tab.click("Start over in 2.0")
  expect tab.value("Note") == "Slow" and tab.count(css(".outdated")) == 0
  tab.click("Run TC-1.2")
  expect tab.count(css(".outdated")) == 0
}

test "a sheet's warning goes, and its tick stays, when the newer release is taken back" {
  set_time_limit(120s)
  (tab, other) = overtake_sheet()
  expect tab.has_text(css(".outdated"), "This sheet belongs to 2.0")
  take_back(other)
  expect tab.count(css(".outdated")) == 0 and tab.count(css(".step :checked")) == 1
  pass_open_attempt(tab)
  expect newest_results(tab, 1) == ["Counts", "2.0"]
  tab.visit("/cases/2")
  expect tab.texts(css(".standing")) == ["Passed"]
}

test "a result from an earlier release's sheet doesn't stop the newer one being taken back" {
  (tab, other) = overtake_sheet()
  pass_open_attempt(tab)
  take_back(other)
  expect newest_results(tab, 1) == ["Counts", "2.0"]
}

// A sheet of TC-2.1 in the last of these releases, with a note and every step ticked.
fn sheet_in(releases: [Str]) -> BrowserTab {
  tab = open_tab("/")
  for name in releases { start_release(tab, name) }
  tab.visit("/cases/2")
  tab.click("Run this case")
  tab.type("Note", "Slow")
  tab.click(css("label.step:last-child input"))
  tab
}

test "a sheet whose release is taken back keeps its note, and is only recorded by starting over" {
  set_time_limit(180s)
  (tab, other) = (sheet_in(["2.0", "2.1"]), open_tab("/"))
  tab.click("Fail…")
  take_back(other)
  current = each("2.0", "2.1")
  if current == "2.1" { start_release(other, "2.1") }
  for _ in 0..2 {
    expect tab.texts(css(".outdated p"))
      == ["This sheet belongs to 2.1, which has been taken back, so it can't be passed or failed."]
    for key in ["p", "f"] { tab.press_in(css("label.step:last-child input"), key) }
    expect tab.is_disabled("Pass") and tab.is_disabled("Fail…")
    expect not tab.is_visible("Record the failure")
    expect tab.value("Note") == "Slow" and tab.is_checked(css("label.step:last-child input"))
    tab.reload()
  }

  expect kept(other).runs.size == 13
  tab.click("Start over in {current}")
  pass_open_attempt(tab)
  expect newest_results(tab, 1) == ["Counts", current]
  after = kept(tab)
  expect after.runs[13].release == after.releases[0].id and after.runs[13].note == "Slow"
}

test "a sheet whose release is taken back is set aside like any other, and can be left if deleted" {
  set_time_limit(120s)
  (tab, other) = (sheet_in(["2.0", "2.1"]), open_tab("/"))
  click_each(tab, ["Requirements", "Gather 14 to run"])
  take_back(tab)
  tab.visit("/cases/2")
  tab.click("Run this case")
  expect tab.value("Note") == "Slow" and tab.is_disabled("Pass")
  other.visit("/cases/2")
  click_each(other, ["More", "Delete"])
  wait(1s)
  expect tab.has_text(css(".outdated"), "taken back") and tab.count(css(".outdated button")) == 0
  tab.click("Skip")
  expect tab.is_visible("Nothing has been gathered")
}

test "a sheet carries on, with no word of releases, if the only one is taken back" {
  tab = sheet_in(["2.0"])
  take_back(open_tab("/"))
  expect tab.count(css(".outdated, .current-release")) == 0
  tab.click("Pass")
  after = kept(tab)
  expect after.releases == [] and after.runs[13].release is none and after.runs[13].note == "Slow"
}
