import test_tabs { css, open_tab }
import ../gestures {
  add_requirement, choose_file, click_each, download_text, kept, open_edited_sample, open_file,
  open_tested_release, pass_case, pass_open_attempt, start_empty, start_release, tally, ticked,
  write_case,
}

with test_tabs

test "a download brings the library and its results to another browser" {
  tab = open_tab("/")
  tab.click("Gather 5 to run")
  pass_open_attempt(tab)
  colleague = open_tab("/", browser: "colleague")
  open_file(colleague, download_text(tab))
  expect tally(colleague) == ["10", "3", "0", "1"]
}

test "a wrong file or a change of mind leaves everything alone" {
  tab = open_tab("/")
  choose_file(tab, `{"cases": []}`)
  expect tab.is_visible("That isn't a Stillgreen library, so nothing was changed.")
  tab.click("Start empty")
  tab.click("Cancel")
  tab.click("Close")
  expect tally(tab) == ["9", "3", "1", "1"]
}

test "an emptied library stays empty, and each screen says so" {
  tab = open_tab("/")
  tab.click("Gather 5 to run")
  start_empty(tab)
  for (address, words) in [
    ("/", "Begin with a requirement"),
    ("/cases", "There are no cases yet."),
    ("/groups", "put those steps in a group"),
    ("/run", "Nothing has been gathered"),
    ("/results", "Nothing has been run yet."),
  ] {
    tab.visit(address)
    expect tab.has_text(css("main"), words)
  }
}

test "a new row doesn't inherit a result that a file has for an id that was still free" {
  tab = open_tab("/")
  open_edited_sample(tab, `"case":3,"row":3`, `"case":3,"row":4`)
  tab.visit("/cases/3/edit")
  tab.click("Add a variation")
  tab.click("Save")
  expect tally(tab) == ["8", "3", "1", "3"]
}

test "a file's empty group doesn't lead to a case with no steps, or a download that won't open" {
  tab = open_tab("/")
  open_edited_sample(tab, `"groups":[`, `"groups":[[0,{"name":"Nothing","steps":[]}],`)
  tab.visit("/cases/new")
  tab.type("Title", "Do nothing")
  click_each(tab, ["Use shared steps", "Nothing", "Save"])
  expect tab.is_visible("Write at least one step.")
  expect kept(tab).library.cases.size == 8
}

test "a file is refused if no case could ever be added to it" {
  tab = open_tab("/")
  choose_file(tab, `{"library": {"next_case": 9223372036854775807}, "runs": []}`)
  expect tab.is_visible("That isn't a Stillgreen library, so nothing was changed.")
}

test "a file is refused if a result names a release that it lacks" {
  tab = open_tested_release(only: [2, 5])
  whole = kept(tab)
  choose_file(tab, json.encode(Backup { ..whole, releases: [] }))
  expect tab.is_visible("That isn't a Stillgreen library, so nothing was changed.")
  expect kept(tab) == whole
}

test "a file from before there were releases opens with none" {
  tab = open_tested_release(only: [2, 5])
  earlier = json.encode(sample.bookshop(Moment.epoch())).replace(`,"releases":[],"reports":[]`, "")
  expect not earlier.contains("release")
  open_file(tab, earlier)
  expect tab.texts(css("h1, .current-release")) == ["2 of 6 requirements proven"]
  expect kept(tab).releases == []
}

test "what's added to an opened file outlasts being downloaded and opened, again and again" {
  set_time_limit(180s)
  tab = open_tab("/")
  open_file(tab, download_text(tab))
  add_requirement(tab, "Gift cards")
  write_case(tab, "Pay by gift card", "Pay", covering: "R-7")
  pass_case(tab, 9)
  start_release(tab, "2.0", only: [3])
  for turn in 0..3 {
    if turn > 0 {
      open_file(tab, download_text(tab))
      tab.reload()
    }

    expect tally(tab) == ["8", "2", "3", "1", "1"]
    expect tab.texts(css("h1, [aria-label=R-7] .proof")) == ["2 of 7 requirements proven", "Proven"]
    tab.click("Results")
    expect tab.count(css("tbody tr")) == 14 and ticked(tab) == ["Ticked to retest: R-3."]
    expect tab.count(css("main > [role=alert]")) == 0
  }
}
