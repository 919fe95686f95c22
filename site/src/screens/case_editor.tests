import test_tabs { css, open_tab, role, wait }
import ../gestures { open_edited_sample, pass_open_attempt, tally }

with test_tabs

test "a case that's written for a requirement proves it once it passes" {
  tab = open_tab("/")
  tab.click("Write a case for R-6")
  tab.click("Save")
  expect tab.is_visible("Give the case a title.")
  tab.type("Title", "Return a book")
  tab.type("Step 1", "Press Return")
  tab.click("Save")
  tab.click("Run this case")
  pass_open_attempt(tab)
  tab.click("See what's proven")
  expect tab.texts(css("[aria-label=R-6] .proof")) == ["Proven"]
}

test "a new title, a new requirement and a copied-in group make nothing stale" {
  tab = open_tab("/cases/1/edit")
  tab.type("Title", "Greeting")
  tab.type("Requirements that it covers", "return")
  tab.click(role(:option, "R-6 An order can be returned within 30 days"))
  tab.click("Copy in the shared steps at 1")
  expect tab.value("Step 1") == "Open the shop and choose Sign in"
  expect tab.texts(css(".impact h2")) == ["No pass will go stale"]
  tab.click("Save")
  expect tally(tab) == ["9", "3", "1", "1"]
  expect tab.texts(css("h1")) == ["3 of 6 requirements proven"]
}

test "a new title or another row's edit leaves alone the stray spaces that came from a file" {
  tab = open_tab("/")
  untidy = each("Press Enter", "octavia butler")
  open_edited_sample(tab, untidy, "{untidy} ")
  tab.visit("/cases/3/edit")
  tab.type("Title", "Find a book")
  tab.type("query in row 1", "eliot")
  expect tab.texts(css(".impact small")) == ["TC-3.1 By title"]
  tab.click("Save")
  expect tally(tab) == ["8", "4", "1", "1"]
}

test "putting the steps in another order is a rewording" {
  tab = open_tab("/cases/2/edit")
  tab.focus(css(".outline li:first-child > button"))
  for key in ["space", "down", "space"] { tab.press(key) }
  expect tab.value("Step 2") == "Open the shop and choose Sign in"
  expect tab.texts(css(".impact h2")) == ["1 pass will go stale"]
}

test "a group that's deleted elsewhere is copied into a case that's still being written" {
  (tab, other) = (open_tab("/cases/new"), open_tab("/groups/3"))
  tab.type("Title", "Pay twice")
  tab.click("Use shared steps")
  tab.click("Check out")
  other.click("Delete group")
  other.click("Delete")
  wait(1s)
  tab.click("Save")
  expect tab.texts(css(".instruction"))
    == ["Open the basket and choose Check out", `Enter the test card {card}`, "Press Place order"]
  expect tab.is_visible(`This variation has no value for {card}.`)
}

test "a duplicate has none of the original's results" {
  tab = open_tab("/cases/3")
  tab.click("More")
  tab.click("Duplicate")
  tab.click("Save")
  expect tab.texts(css("h1")) == ["Copy of Search the catalog"]
  expect tally(tab) == ["9", "3", "1", "4"]
}

test "a deleted case's results keep their steps" {
  tab = open_tab("/cases/3")
  tab.click("More")
  tab.click("Delete")
  expect tally(tab) == ["6", "3", "1", "1"]
  tab.visit("/results/sample-4")
  expect tab.texts(css(".instruction")) == ["Type middlemarch in the search box", "Press Enter"]
  expect tab.texts(css(".today h2")) == ["Retired"]
}

test "a case that's deleted elsewhere while it's being edited is saved as a new one" {
  (tab, other) = (open_tab("/cases/2/edit"), open_tab("/cases/2"))
  tab.type("Title", "Still wanted")
  other.click("More")
  other.click("Delete")
  wait(1s)
  expect tab.has_text(css("main"), "Saving will add it as a new one.")
  tab.click("Save")
  expect tab.address() == "/cases/9" and tab.texts(css("h1")) == ["Still wanted"]
}

test "a case whose library is replaced elsewhere keeps its steps, and is saved as a new one" {
  (tab, other) = (open_tab(each("/cases/1/edit", "/cases/new?like=1")), open_tab("/"))
  tab.type("Title", "Still wanted")
  open_edited_sample(other, "Open the shop and choose Sign in", "Erase the disk")
  wait(1s)
  tab.click("Save")
  expect tab.texts(css(".instruction"))[0] == "Open the shop and choose Sign in"
  expect tab.address() == "/cases/9" and tab.texts(css("hgroup > *")) == ["Still wanted"]
}
