// What a sheet keeps: its steps, whatever is reworded, and its ticks and note.
import test_tabs { BrowserTab, css, open_tab, wait }
import ../gestures {
  click_each, fail_open_attempt, go_to_run, kept, open_first_sheet, open_newest_result,
  pass_open_attempt, reword_sign_in, shown_wording, tally, tick,
}

with test_tabs

const three_copies: List<Text> = [
  "Search for Emma and open the first match",
  "Press Add to basket",
  "The basket's count goes up by one",
  "Set its quantity to 3",
  "The total is $27.00",
]

fn change_expected_count(tab: BrowserTab) {
  tab.visit("/groups/2")
  tab.type("Expected after step 2", "The basket's count goes up by two")
  tab.click("Save")
}

test "a case, its sheet and its result show the same instructions and expected results" {
  tab = open_tab("/cases/4")
  expect shown_wording(tab) == three_copies
  tab.click("Run 2 variations")
  expect shown_wording(tab) == three_copies
  if each(true, false) { pass_open_attempt(tab) } else { fail_open_attempt(tab) }

  open_newest_result(tab)
  expect shown_wording(tab) == three_copies
  expect tab.texts(css("hgroup > *")) == ["Change a quantity", "TC-4.1 Three copies"]
}

test "a new expected result reopens a done variation, and its result keeps the old one" {
  tab = open_tab("/cases/4")
  tab.click("Run 2 variations")
  pass_open_attempt(tab)
  expect tab.is_visible("1 of 2 done")
  change_expected_count(tab)
  tab.visit("/run")
  expect tab.is_visible("0 of 2 done")
  tab.click("Results")
  expect tab.texts(css("tbody tr:first-child .pill")) == ["Passed, now stale"]
  open_newest_result(tab)
  expect shown_wording(tab) == three_copies and tab.texts(css(".today h2")) == ["Stale"]
  expect tab.texts(css("del")) == ["one"] and tab.texts(css("ins")) == ["two"]
  tab.click("Open the case")
  expect tab.texts(css(".past-run .pill")) == ["Passed, now stale"; 2]
}

test "a sheet keeps its expected results, and warns, if one is changed in the middle of a run" {
  tab = open_tab("/cases/4")
  tab.click("Run 2 variations")
  tick(tab, 1)
  change_expected_count(open_tab("/"))
  wait(1s)
  expect shown_wording(tab) == three_copies and tab.texts(css("ins")) == ["two"]
  tab.click("Start over with the new steps")
  expect shown_wording(tab)[2] == "The basket's count goes up by two"
}

fn reword_and_return(tab: BrowserTab, instruction: Str) {
  tab.visit("/cases/2/edit")
  tab.type("Step 1", instruction)
  tab.click("Save")
  tab.visit("/run")
}

test "new wording is only picked up by starting over, before the first tick and after it" {
  tab = open_tab("/cases/2")
  tab.click("Run this case")
  reword_and_return(tab, "Knock")
  tab.click("Start over with the new steps")
  tick(tab, 1)
  reword_and_return(tab, "Ring")
  expect tab.texts(css(".instruction"))[0] == "Knock"
  tab.click("Start over with the new steps")
  expect tab.texts(css(".instruction"))[0] == "Ring" and tab.count(css(".step :checked")) == 0
}

test "starting over with the new steps keeps the note" {
  tab = open_tab("/cases/2")
  tab.click("Run this case")
  tab.type("Note", "Slow")
  reword_and_return(tab, "Knock")
  tab.click("Start over with the new steps")
  expect tab.value("Note") == "Slow"
}

test "finishing a run of the old steps doesn't make a pass of the new ones stale" {
  (tab, other) = (open_tab("/cases/2"), open_tab("/"))
  tab.click("Run this case")
  reword_and_return(other, "Knock")
  pass_open_attempt(other)
  wait(1s)
  expect tally(other) == ["9", "3", "1", "1"]
  pass_open_attempt(tab)
  expect tally(tab) == ["9", "3", "1", "1"]
  tab.click("Results")
  expect tab.texts(css("tbody tr > :nth-child(3)"))[..2] == ["Stale", "Counts"]
}

const old_step = "Open the shop and choose Sign in"
const new_step = "Open the shop and choose Log in"

// The open sheet's first step, and whether it warns that today's wording is different.
fn sheet(tab: BrowserTab) -> (Text, Bool) {
  (tab.texts(css(".instruction"))[0], tab.is_visible("Start over with the new steps"))
}

test "a sheet with no tick keeps its steps and warns, and its result shows them" {
  tab = open_first_sheet()
  reword_sign_in(tab)
  go_to_run(tab)
  expect sheet(tab) == (old_step, true)
  tab.reload()
  expect sheet(tab) == (old_step, true)
  tab.click("Run TC-1.1")
  expect sheet(tab) == (old_step, true)
  pass_open_attempt(tab)
  expect tab.texts(css("[aria-label='Run TC-1.1'] .pill")) == ["Stale"]
  open_newest_result(tab)
  expect shown_wording(tab)[0] == old_step and tab.is_visible("TC-1.1 Customer")
}

test "starting over gives a sheet with no tick the new steps" {
  tab = open_first_sheet()
  reword_sign_in(tab)
  go_to_run(tab)
  tab.click("Start over with the new steps")
  expect sheet(tab) == (new_step, false)
  pass_open_attempt(tab)
  expect tab.texts(css("[aria-label='Run TC-1.1'] .pill")) == ["Passed"]
}

test "a skip lets a sheet with no tick go, and the next one keeps its steps" {
  tab = open_first_sheet()
  tab.click("Skip")
  reword_sign_in(tab)
  go_to_run(tab)
  expect tab.texts(css(".which")) == ["TC-1.2 Book club member"] and sheet(tab) == (old_step, true)
  tab.click("Run TC-1.1")
  expect sheet(tab) == (new_step, false)
  tab.click("Run TC-1.2")
  expect sheet(tab) == (new_step, false)
}

test "starting a run afresh, or gathering, lets a sheet with no tick go" {
  tab = open_first_sheet()
  reword_sign_in(tab)
  if each(true, false) {
    click_each(tab, ["Requirements", "Sign in and be greeted", "Run 2 variations"])
  } else {
    tab.click("Gather 6 to run")
  }

  expect tab.texts(css(".which")) == ["TC-1.1 Customer"] and sheet(tab) == (new_step, false)
}

test "whatever another tab does, and however the tester comes back, the open sheet is the same" {
  set_time_limit(180s)
  (tab, other) = (open_first_sheet(), open_tab("/cases/1"))
  followed = shown_wording(tab)
  if each(true, false) { click_each(other, ["More", "Delete"]) } else { reword_sign_in(other) }

  // The new round doesn't have the open sheet's variation.
  is_regathered = each(true, false)
  if is_regathered {
    click_each(other, ["Requirements", "Gather 3 to run for R-4"])
  }

  wait(1s)
  if each(true, false) {
    tick(tab, 1)
    tick(tab, 1)
  }

  tab.click("Cases")
  tab.back()
  expect shown_wording(tab) == followed
  tab.reload()
  expect shown_wording(tab) == followed
  if tab.is_visible("Run TC-1.1") { tab.click("Run TC-1.1") }
  pass_open_attempt(tab)
  open_newest_result(tab)
  expect shown_wording(tab) == followed
}

test "ticks and a note outlast a skip and a reload" {
  tab = open_tab("/cases/6")
  tab.click("Run 2 variations")
  tick(tab, 3)
  tab.type("Note", "Slow")
  tab.click("Skip")
  expect tab.count(css(".step :checked")) == 0 and tab.value("Note") == ""
  tab.reload()
  tab.click("Run TC-6.1")
  expect tab.count(css(".step :checked")) == 3 and tab.value("Note") == "Slow"
}

type Detour = skip | gather_again | reload | start_over

test "after any two detours a note reaches its result, and until then the tab asks before it goes" {
  set_time_limit(180s)
  tab = open_tab("/cases/4")
  tab.click("Run 2 variations")
  tab.type("Note", "Slow")
  for turn in 0..2 {
    match Detour.all[each(0..4)] {
      :skip => tab.click("Skip")
      :gather_again => click_each(tab, ["Requirements", "Gather 3 to run for R-4"])
      :reload => tab.reload()
      :start_over => {
        click_each(tab, ["Shared steps", "Edit Put a book in the basket"])
        tab.type("Step 2", "Press button {turn}")
        tab.click("Save")
        tab.visit("/run")
        tab.click("Start over with the new steps")
      }
    }

    asked = tab.browser_messages().size
    tab.visit("/cases/4")
    expect tab.browser_messages()[asked..] == ["Leave site?"]
    tab.click("Run 2 variations")
  }

  pass_open_attempt(tab)
  asked = tab.browser_messages().size
  expect kept(tab).runs.last()?.note == "Slow"
  expect tab.browser_messages().size == asked
}
