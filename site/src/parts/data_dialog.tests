import test_tabs { css, open_tab, wait }
import ../gestures {
  choose_file, click_each, damage, download_text, kept, open_edited_sample, open_file,
  open_storing_nothing, open_tested_release, pass_case, pass_open_attempt, release_key, repair,
  start_empty, start_release, tally, tick, write_case,
}

with test_tabs

test "a download brings the library and its results to another browser" {
  tab = open_tab("/")
  tab.click("Gather 5 to run")
  pass_open_attempt(tab)
  colleague = open_tab("/", browser: "colleague")
  open_file(colleague, download_text(tab))
  expect tally(colleague) == ["10", "3", "0", "1"]
}

test "a wrong file or a change of mind leaves everything alone" {
  tab = open_tab("/")
  choose_file(tab, `{"cases": []}`)
  expect tab.is_visible("That isn't a Stillgreen library, so nothing was changed.")
  tab.click("Start empty")
  tab.click("Cancel")
  tab.click("Close")
  expect tally(tab) == ["9", "3", "1", "1"]
}

test "an emptied library stays empty, and each screen says so" {
  tab = open_tab("/")
  tab.click("Gather 5 to run")
  start_empty(tab)
  for (address, words) in [
    ("/", "Begin with a requirement"),
    ("/cases", "There are no cases yet."),
    ("/groups", "put those steps in a group"),
    ("/run", "Nothing has been gathered"),
    ("/results", "Nothing has been run yet."),
  ] {
    tab.visit(address)
    expect tab.has_text(css("main"), words)
  }
}

test "a saved library that can't be read is reported, and isn't replaced by the sample" {
  tab = open_tab("/")
  tab.store(:unsent, "library", "damaged")
  tab.reload()
  expect tab.has_text(css("main > [role=alert]"), "can't be read")
  expect tab.stored(:unsent, "library") == "damaged"
}

test "a save that the browser refuses isn't called saved" {
  has_library = each(true, false)
  tab = if has_library { open_tab("/groups/3") } else { open_storing_nothing("/groups/3") }
  for is_full in [true, false] {
    tab.set_storage_full(is_full)
    tab.type("Step 3", "Press {is_full}")
    wait(10s)
    tab.click("Save")
    expect tab.has_text(css("body"), "has no room for it") == (is_full and has_library)
    expect tab.is_visible("Saved “Check out”.") != is_full
  }
}

test "a run that's under way in another tab doesn't get into the library that replaces its own" {
  (tab, other) = (open_tab("/cases/1"), open_tab("/"))
  tab.click("Run 2 variations")
  tick(tab, 1)
  is_set_aside = each(false, true)
  if is_set_aside { tab.click("Skip") }
  expect tab.is_visible("Pass")
  start_empty(other)
  write_case(other, "Look around", "Look")
  wait(1s)
  expect tab.is_visible("Nothing has been gathered") and not tab.is_visible("Pass")
  tab.visit("/cases/1")
  tab.click("Run this case")
  expect tab.texts(css(".instruction")) == ["Look"]
  pass_open_attempt(tab)
  expect tally(tab) == ["1", "0", "0", "0"]
}

test "a new case doesn't inherit the results of a library that can't be read" {
  tab = open_tab("/")
  tab.store(:unsent, "library", "damaged")
  tab.reload()
  write_case(tab, "Look around", "Look")
  expect tab.address() == "/cases/9" and tally(tab) == ["0", "0", "0", "1"]
}

test "a new row doesn't inherit a result that a file has for an id that was still free" {
  tab = open_tab("/")
  open_edited_sample(tab, `"case":3,"row":3`, `"case":3,"row":4`)
  tab.visit("/cases/3/edit")
  tab.click("Add a variation")
  tab.click("Save")
  expect tally(tab) == ["8", "3", "1", "3"]
}

test "a file that's too large for the browser doesn't cost the old library its results" {
  set_time_limit(180s)
  tab = open_tab("/")
  tab.click("Gather 5 to run")
  pass_open_attempt(tab)
  open_edited_sample(tab, "A refusal never says", "words ".repeat(1_000_000))
  expect tab.is_visible("This browser has no room for this file, so nothing was changed.")
  tab.reload()
  expect tally(tab) == ["10", "3", "0", "1"]
}

// The library and its results are saved apart, so either write can fail without the other. Old
// results also linger if the tab is killed, or if another tab was just recording one.
type Fault = library_refused | old_results_linger

test "however a replacement goes wrong, no library is left with another's results" {
  set_time_limit(120s)
  tab = open_tab("/")
  before = kept(tab)
  keys = before.runs.map(run => "runs/{run.id}")
  old_files = keys.map(key => tab.stored_file(key)?.body else panic("each result is a file"))
  fault = each(Fault.library_refused, Fault.old_results_linger)
  tab.set_storage_full(fault == :library_refused)
  is_emptied = each(true, false)
  if is_emptied { start_empty(tab) } else { open_edited_sample(tab, "sample-", "new-") }

  tab.set_storage_full(false)
  match fault {
    :library_refused => expect kept(tab) == before
    :old_results_linger => {
      for at, key in keys { tab.store_file(key, old_files[at]) }
      expect kept(tab).runs.map(run => run.id)
        == List.filled_by(if is_emptied { 0 } else { 13 }, at => "new-{at + 1}")
      tab.visit("/results/sample-1")
      expect tab.is_visible("There's no such result")
    }
  }
}

test "a browser that keeps nothing can still show a file" {
  tab = open_storing_nothing("/")
  open_edited_sample(tab, "Press Place order", "Press Pay now")
  expect tally(tab) == ["12", "0", "1", "1"]
  expect tab.has_text(css("main"), "wouldn't save your latest changes")
}

test "a file's empty group doesn't lead to a case with no steps, or a download that won't open" {
  tab = open_tab("/")
  open_edited_sample(tab, `"groups":[`, `"groups":[[0,{"name":"Nothing","steps":[]}],`)
  tab.visit("/cases/new")
  tab.type("Title", "Do nothing")
  click_each(tab, ["Use shared steps", "Nothing", "Save"])
  expect tab.is_visible("Write at least one step.")
  expect kept(tab).library.cases.size == 8
}

test "a file is refused if no case could ever be added to it" {
  tab = open_tab("/")
  choose_file(tab, `{"library": {"next_case": 9223372036854775807}, "runs": []}`)
  expect tab.is_visible("That isn't a Stillgreen library, so nothing was changed.")
}

test "the browser asks before a tab goes with an edit that it wouldn't save" {
  is_full = each(true, false)
  tab = if is_full { open_storing_nothing("/") } else { open_tab("/") }
  click_each(tab, ["More for R-1", "Delete"])
  tab.reload()
  expect tab.browser_messages().has("Leave site?") == is_full
}

test "a file is refused if a result names a release that it lacks" {
  tab = open_tested_release(only: [2, 5])
  whole = kept(tab)
  choose_file(tab, json.encode(Backup { ..whole, releases: [] }))
  expect tab.is_visible("That isn't a Stillgreen library, so nothing was changed.")
  expect kept(tab) == whole
}

test "a download from while the library can't be read opens, with its releases, once it's repaired" {
  set_time_limit(120s)
  tab = open_tested_release(only: [2, 5])
  text = damage(tab)
  goes_on = each(false, true)
  if goes_on {
    start_release(tab, "2.1")
    write_case(tab, "Look around", "Look")
    tab.reload()
    pass_case(tab, 9)
  }

  taken = kept(tab)
  repair(tab, text)
  expect tally(tab) == if goes_on { ["0", "9", "3", "1", "1"] } else { ["8", "1", "3", "1", "1"] }
  expect kept(tab).releases.map(it => it.name) == taken.releases.map(it => it.name)
}

test "a release that can't be read doesn't let old passes count, or spoil a download" {
  tab = open_tested_release(only: [2, 5])
  release = kept(tab).releases[0]
  tab.store_file(release_key(release), "damaged")
  expect kept(tab).releases.map(it => (it.id, it.name)) == [(release.id, "Unreadable release")]
  expect tab.has_text(css("main > [role=alert]"), "can't be read")
  expect tally(tab) == ["3", "6", "3", "1", "1"]
}

test "a file from before there were releases opens with none" {
  tab = open_tested_release(only: [2, 5])
  earlier = json.encode(sample.bookshop(Moment.epoch())).replace(`,"releases":[],"reports":[]`, "")
  expect not earlier.contains("release")
  open_file(tab, earlier)
  expect tab.texts(css("h1, .current-release")) == ["2 of 6 requirements proven"]
  expect kept(tab).releases == []
}
