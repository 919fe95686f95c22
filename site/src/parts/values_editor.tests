import test_tabs { css, open_tab }
import ../gestures { pass_open_attempt, tally, tick }

with test_tabs

test "a placeholder gets a column, and each row becomes a variation" {
  tab = open_tab("/cases/new")
  tab.type("Title", "Change language")
  tab.click("Use shared steps")
  tab.click("Sign in")
  tab.click("Add a step")
  tab.type("Step 3", `Choose {name}`)
  expect tab.texts(css("thead th"))[..3] == ["Name", `{email}`, `{name}`]
  tab.type("email in row 1", "a@b.c")
  tab.type("name in row 1", "Welsh")
  tab.click("Add a variation")
  tab.type("name in row 2", " Thai ")
  tab.click("Save")
  expect tab.texts(css("[role=tab]")) == ["a@b.c · Welsh", "a@b.c · Thai"]
}

test "changing or removing a row leaves the other rows' passes alone" {
  tab = open_tab("/cases/3/edit")
  tab.click("Remove row 1")
  tab.type("query in row 1", "butler")
  tab.type("Row 2's name", "By number")
  expect tab.texts(css(".impact small")) == ["TC-3.1 By title", "TC-3.2 By author"]
  expect tab.texts(css(".impact .pill")) == ["Removed", "Pass goes stale"]
  tab.click("Save")
  expect tally(tab) == ["7", "4", "1", "1"]
}

test "a renamed placeholder can take over its values, and its passes" {
  tab = open_tab("/cases/3/edit")
  tab.type("Step 1", `Type {words} in the search box`)
  expect tab.texts(css(".impact h2")) == ["3 passes will go stale"]
  tab.click(`Use them for {words}`)
  expect tab.value("words in row 2") == "octavia butler"
  tab.click("Save")
  expect tally(tab) == ["9", "3", "1", "1"]
}

test "forgetting a placeholder's values leaves the others" {
  tab = open_tab("/cases/3/edit")
  tab.type("Step 1", "Search")
  tab.click("Forget them")
  tab.type("Step 1", `Search for {query}`)
  expect tab.value("query in row 2") == "" and tab.value("book in row 2") == "Kindred"
}

test "a new row has to be run before its requirement is proven again" {
  tab = open_tab("/cases/3/edit")
  tab.click("Add a variation")
  expect tab.texts(css(".impact b")) == ["R-2 will no longer be proven:"]
  tab.click("Save")
  expect tally(tab) == ["9", "3", "1", "2"]
}

test "a new row doesn't inherit the pass of one whose adding was undone" {
  tab = open_tab("/cases/3/edit")
  tab.click("Add a variation")
  tab.click("Save")
  tab.click("Run 4 variations")
  tab.click("Run TC-3.4")
  tab.click("Undo")
  passes_first = each(true, false)
  if passes_first { pass_open_attempt(tab) } else { tick(tab, 1) }
  expect tally(tab) == ["9", "3", "1", "1"]
  tab.visit("/cases/3/edit")
  tab.click("Add a variation")
  tab.click("Save")
  if not passes_first {
    tab.visit("/run")
    pass_open_attempt(tab)
  }

  expect tally(tab) == ["9", "3", "1", "2"]
}

test "a row's name can be emptied and typed again, whatever else the table has" {
  set_time_limit(120s)
  tab = open_tab("/cases/3/edit")
  for _ in 0..each(0, 2) { tab.click("Remove row 1") }
  tab.click("Remove step 2")
  tab.type("Step 1", each(`Find {book}`, "Look"))
  tab.type("Row 1's name", "")
  expect tab.is_focused("Row 1's name")
}

test "three placeholders and the Remove buttons fit a laptop's screen, with or without a scroll bar" {
  set_time_limit(120s)
  tab = open_tab("/cases/6/edit")
  for width in [1280, 1263, 1366, 1440] {
    tab.resize(width, 900)
    (table, button) =
      (tab.bounding_box(css("form > .panel:nth-child(2)")), tab.bounding_box("Remove row 1"))
    expect button.x + button.width <= table.x + table.width - 16.0
  }
}
