import test_tabs { css, open_tab, wait }
import ../gestures { click_each, open_edited_sample }

with test_tabs

test "a first visit shows where each of the sample's requirements stands" {
  tab = open_tab("/")
  expect tab.texts(css("h1")) == ["2 of 6 requirements proven"]
  expect tab.texts(css(".proof"))
    == ["Proven", "Proven", "Failing", "Stale", "Not proven yet", "No cases"]
  expect tab.texts(css(".legend li")) == ["9 passed", "3 stale", "1 failed", "1 not run"]
  expect tab.texts(css("a.is-stale")) == ["Visa", "Mastercard", "No funds"]
  expect tab.texts(css("[aria-label=R-3] li a")) == [
    "Change a quantity",
    "Three copies",
    "Zero copies",
    "The basket outlasts signing out",
    "Customer",
  ]
}

test "a new requirement needs a title, and isn't proven" {
  tab = open_tab("/")
  tab.click("New requirement")
  tab.type("Title", "  ")
  expect tab.is_disabled("Save")
  tab.type("Title", " Gifts can be wrapped ")
  tab.click("Save")
  tab.reload()
  expect tab.texts(css("[aria-label=R-7] h2")) == ["Gifts can be wrapped"]
  expect tab.texts(css("h1")) == ["2 of 7 requirements proven"]
}

test "a reworded requirement stays proven" {
  tab = open_tab("/")
  tab.click("More for R-2")
  tab.click("Edit")
  tab.type("Title", "Search works")
  tab.click("Save")
  expect tab.texts(css("[aria-label=R-2] hgroup > *"))
    == ["Search works", "By its title, its author or its ISBN."]
  expect tab.texts(css("[aria-label=R-2] .proof")) == ["Proven"]
}

test "deleting a requirement can be undone" {
  tab = open_tab("/")
  tab.click("More for R-1")
  tab.click("Delete")
  expect tab.texts(css("h1")) == ["1 of 5 requirements proven"]
  tab.click("Undo")
  expect tab.texts(css("h1")) == ["2 of 6 requirements proven"]
}

test "Undo doesn't erase what another tab has done since" {
  (tab, other) = (open_tab("/"), open_tab("/"))
  tab.click("More for R-1")
  tab.click("Delete")
  other.click("More for R-6")
  other.click("Delete")
  wait(1s)
  tab.click("Undo")
  expect tab.is_visible("That can't be undone, since the library has changed again.")
  expect tab.texts(css("h1")) == ["1 of 4 requirements proven"]
}

test "the sample says that it's a sample, until it's changed" {
  tab = open_tab("/")
  expect tab.count(css(".welcome")) == 1
  tab.click("More for R-6")
  tab.click("Delete")
  expect tab.count(css(".welcome")) == 0
}

test "a requirement that's deleted elsewhere while it's being edited is saved as a new one" {
  (tab, other) = (open_tab("/"), open_tab("/"))
  click_each(tab, ["More for R-2", "Edit"])
  tab.type("Detail", "Still wanted")
  click_each(other, ["More for R-2", "Delete"])
  wait(1s)
  tab.click("Save")
  expect tab.texts(css("[aria-label=R-7] hgroup > *")) == ["Any book can be found", "Still wanted"]
}

test "a new requirement isn't proven by a case that a file had covering its id" {
  tab = open_tab("/")
  open_edited_sample(tab, `"covers":[1,3]`, `"covers":[1,7]`)
  tab.click("New requirement")
  tab.type("Title", "Gifts can be wrapped")
  tab.click("Save")
  expect tab.texts(css(".proof"))[6..] == ["No cases"]
}

test "Undo doesn't erase another tab's edit that this one hasn't heard of yet" {
  tab = open_tab("/")
  click_each(tab, ["More for R-1", "Delete"])
  saved = tab.stored(:unsent, "library") else panic("it was just saved")
  theirs = saved.replace("Any book", "Any film")
  tab.store(:unsent, "library", theirs, is_heard: false)
  tab.click("Undo")
  expect tab.stored(:unsent, "library") == theirs
  expect tab.is_visible("That can't be undone, since the library has changed again.")
}

test "every card's menu button stays in its top right corner" {
  set_time_limit(120s)
  tab = open_tab("/")
  for width in [390, 320, 360, 768, 1280] {
    tab.resize(width, 800)
    cards = tab.bounding_boxes(css("article"))
    expect cards.size == 6
    for at, card in cards {
      button = tab.bounding_box("More for R-{at + 1}")
      expect button.y - card.y < 20.0
      expect 0.0 < card.x + card.width - (button.x + button.width) < 20.0
    }
  }
}
