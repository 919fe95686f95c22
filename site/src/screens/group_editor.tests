import test_tabs { css, open_tab, wait }
import ../gestures { tally }

with test_tabs

test "rewording a group makes its results stale, and Undo brings them back" {
  tab = open_tab("/groups/2")
  tab.type("Expected after step 2", "The basket opens")
  tab.click("Save")
  expect tab.is_disabled("Save")
  expect tally(tab) == ["6", "7", "0", "1"]
  tab.click("Undo")
  expect tally(tab) == ["9", "3", "1", "1"]
}

test "a new name, stray spaces and a blank step make nothing stale" {
  tab = open_tab("/groups/2")
  tab.type("Name", "Fill the basket")
  tab.type("Step 2", " Press Add to basket\n")
  tab.click("Add a step")
  expect tab.is_focused("Step 3")
  tab.click("Save")
  expect tally(tab) == ["9", "3", "1", "1"]
}

test "a half-written group says what it lacks" {
  tab = open_tab("/groups/new")
  tab.type("Expected after step 1", "It's gone")
  tab.click("Save")
  expect tab.is_visible("Give the group a name.")
  tab.type("Name", "Sign out")
  expect tab.is_visible("A step says what to expect, but not what to do.")
  tab.click("Remove step 1")
  expect tab.is_visible("Write at least one step.")
  tab.click("Add a step")
  tab.type("Step 1", "Press Sign out")
  tab.click("Save")
  expect tab.texts(css("article hgroup p"))
    == ["Used by 4 cases", "Used by 5 cases", "Used by 2 cases", "Used by 0 cases"]
}

test "leaving with unsaved changes asks first" {
  tab = open_tab("/groups/1")
  tab.type("Step 1", "Knock")
  tab.click("Cases")
  tab.click("Keep editing")
  expect tab.value("Step 1") == "Knock"
  tab.click("Cases")
  tab.click("Discard changes")
  expect tally(tab) == ["9", "3", "1", "1"]
}

test "another tab's save is pointed out, and doesn't erase what's being typed" {
  (tab, other) = (open_tab("/groups/1"), open_tab("/groups/1"))
  tab.type("Step 1", "Mine")
  other.type("Step 1", "Theirs")
  other.click("Save")
  wait(1s)
  expect tab.value("Step 1") == "Mine"
  tab.click("Open the newer version")
  expect tab.value("Step 1") == "Theirs"
}
