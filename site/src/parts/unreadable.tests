import test_tabs { BrowserTab, css, open_tab, wait }
import ../gestures {
  add_requirement, click_each, damage, download, fail_case, go_to_run, kept, open_backup,
  open_newest_result, pass_case, release_key, repair, shown_wording, sign_off, start_release, tally,
  tick, ticked, write_case,
}

with test_tabs

test "a failure from while the library couldn't be read is retired by a repair" {
  set_time_limit(180s)
  tab = open_tab("/")
  write_case(tab, "Return a book", "Return it", covering: "R-6")
  text = damage(tab)
  write_case(tab, "Gift card", "Pay with a gift card")
  fail_case(tab, 9, note: "Card refused")
  repair(tab, text)
  for is_reopened in [false, true] {
    if is_reopened { open_backup(tab, kept(tab)) }
    expect tally(tab) == ["9", "3", "1", "2"] and tab.is_visible("TC-9.1: Not run")
    expect tab.texts(css("[aria-label=R-6] .proof")) == ["Not proven yet"]
    tab.click("Results")
    expect tab.count(css("tbody tr")) == 14
    open_newest_result(tab)
    expect tab.texts(css("h1, .today h2, blockquote")) == ["Gift card", "Card refused", "Retired"]
    expect shown_wording(tab) == ["Pay with a gift card"] and not tab.is_visible("Open the case")
  }

  write_case(tab, "Next", "Pay with a gift card")
  expect tally(tab) == ["9", "3", "1", "3"]
}

test "an untick from while the library couldn't be read doesn't reach a repaired requirement" {
  set_time_limit(120s)
  tab = open_tab("/")
  text = damage(tab)
  for title in ["Gift cards", "Wish lists"] { add_requirement(tab, title) }
  start_release(tab, "2.0", only: [1])
  repair(tab, text)
  expect tab.texts(css("h1, .current-release"))
    == ["0 of 6 requirements proven", "Testing release 2.0"]
  expect tally(tab) == ["0", "9", "3", "1", "1"]
  expect ticked(tab) == ["Every requirement is ticked to retest."]
}

test "an untick from before the library was damaged outlasts its repair" {
  set_time_limit(120s)
  tab = open_tab("/")
  start_release(tab, "2.0", only: [3])
  repair(tab, damage(tab))
  expect tally(tab) == ["7", "2", "3", "1", "1"] and ticked(tab) == ["Ticked to retest: R-3."]
}

// Adds R-7 and TC-9, and TC-3.4 if there's a TC-3. Each library that does so gives out those ids.
fn add_twins(tab: BrowserTab, has_sample: Bool) {
  tab.click("Requirements")
  add_requirement(tab)
  write_case(tab, "Twin", "Look", covering: "R-7")
  if has_sample {
    tab.visit("/cases/3/edit")
    click_each(tab, ["Add a variation", "Save"])
  }
}

type Meanwhile = stand_in | second_stand_in | reopened_stand_in | earlier_backup

test "wherever work was done meanwhile, a repair leaves each status and tick as it was" {
  set_time_limit(400s)
  tab = open_tab("/")
  start_release(tab, "2.0", only: [3])
  backup = kept(tab)
  add_twins(tab, has_sample: true)
  before = (tally(tab), ticked(tab))
  text = damage(tab)
  meanwhile = Meanwhile.all[each(0..4)]
  if meanwhile == :earlier_backup { open_backup(tab, backup) }
  add_twins(tab, has_sample: meanwhile == :earlier_backup)
  tab.reload()
  pass_case(tab, 9)
  if meanwhile == :earlier_backup { pass_case(tab, 3) }
  click_each(tab, ["Releases", "Edit", css(".ticks label:last-child input"), "Save"])
  if meanwhile == :second_stand_in { _ = damage(tab) }
  if meanwhile == :reopened_stand_in { open_backup(tab, kept(tab)) }
  count = kept(tab).runs.size
  repair(tab, text)
  expect (tally(tab), ticked(tab)) == before and kept(tab).runs.size == count
}

test "a sheet from one stand-in gives no result to the next one's case" {
  set_time_limit(120s)
  tab = open_tab("/")
  _ = damage(tab)
  write_case(tab, "Gift card", "Pay with a gift card")
  tab.click("Run this case")
  tick(tab, 1)
  _ = damage(tab)
  write_case(tab, "Wish list", "Add to a wish list")
  go_to_run(tab)
  expect shown_wording(tab) == ["Add to a wish list"]
  expect tab.texts(css(".ended p"))
    == ["The saved library couldn't be read, so the run of “Gift card” wasn't recorded."]
}

test "two tabs that can't store their libraries don't share a result between their new cases" {
  set_time_limit(120s)
  (tab, other) = (open_tab("/"), open_tab("/"))
  tab.store(:unsent, "library", none)
  tab.set_storage_full(true)
  for each_tab in [tab, other] {
    each_tab.reload()
    write_case(each_tab, "New", "Look")
  }

  tab.set_storage_full(false)
  fail_case(tab, 9)
  wait(1s)
  expect tally(tab) == ["0", "0", "1", "0"] and tally(other) == ["0", "0", "0", "1"]
}

const in_stand_in = "The saved library can't be read, so this can't be signed off. Replace everything, or discard its text, first."
const incomplete = "What's shown is incomplete, so it can't be signed off."

fn expect_no_signing(tab: BrowserTab, reason: Str) {
  before = download(tab).reports
  sign_off(tab, "Priya", "Ship it")
  expect tab.is_visible(reason) and tab.value("Comment") == "Ship it"
  tab.click("Cancel")
  expect kept(tab).reports == before
}

test "a stand-in can't be signed off, but the library that's repaired can" {
  set_time_limit(120s)
  tab = open_tab("/")
  start_release(tab, "2.0")
  text = damage(tab)
  expect_no_signing(tab, in_stand_in)
  tab.click("Requirements")
  add_requirement(tab)
  tab.reload()
  expect_no_signing(tab, in_stand_in)
  repair(tab, text)
  sign_off(tab, "Priya", "Ship it")
  expect tab.texts(css(".proven")) == ["0 of 6 requirements proven"]
  expect tab.texts(css(".totals li"))[1] == "9 to retest"
  expect kept(tab).reports.size == 1 and tab.count(css(".unreadable")) == 1
}

test "a failure that can't be read stops a signing" {
  set_time_limit(120s)
  tab = open_tab("/")
  start_release(tab, "2.0", only: [])
  fail_case(tab, 2)
  tab.store_file("runs/{kept(tab).runs[13].id}", "damaged")
  tab.reload()
  expect_no_signing(tab, incomplete)
}

type Loss = a_result | a_release | a_report | the_library | the_library_twice

test "whatever can't be read, signing waits until that's been dealt with" {
  set_time_limit(300s)
  tab = open_tab("/")
  start_release(tab, "2.0")
  start_release(tab, "2.1")
  sign_off(tab, "Priya", "The first")
  whole = kept(tab)
  loss = Loss.all[each(0..5)]
  match loss {
    :a_result => tab.store_file("runs/sample-8", "damaged")
    :a_release => tab.store_file(release_key(whole.releases[1]), "damaged")
    :a_report => tab.store_file("reports/{whole.reports[0].id}", "damaged")
    :the_library => _ = damage(tab)
    :the_library_twice => {
      _ = damage(tab)
      write_case(tab, "Gift card", "Pay with a gift card")
      _ = damage(tab)
      click_each(tab, [css(".unreadable:nth-child(2) button", text: "Discard it…"), "Discard"])
    }
  }

  tab.reload()
  is_stand_in = loss is :the_library | :the_library_twice
  expect_no_signing(tab, if is_stand_in { in_stand_in } else { incomplete })
  if is_stand_in { click_each(tab, ["Discard it…", "Discard"]) } else { open_backup(tab, whole) }
  sign_off(tab, "Priya", "The second")
  expect kept(tab).reports.map(report => report.comment) == ["The second", "The first"]
}
