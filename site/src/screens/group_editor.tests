import test_tabs { css, open_tab, wait }
import ../gestures { click_each, open_edited_sample, pass_open_attempt, tally }

with test_tabs

test "rewording a group makes its results stale, and Undo brings them back" {
  tab = open_tab("/groups/2")
  tab.type("Expected after step 2", "The basket opens")
  tab.click("Save")
  expect tab.is_disabled("Save")
  expect tally(tab) == ["6", "7", "0", "1"]
  tab.click("Undo")
  expect tally(tab) == ["9", "3", "1", "1"]
}

test "a new name, stray spaces and a blank step make nothing stale" {
  tab = open_tab("/groups/2")
  tab.type("Name", "Fill the basket")
  tab.type("Step 2", " Press Add to basket\n")
  tab.click("Add a step")
  expect tab.is_focused("Step 3")
  tab.click("Save")
  expect tally(tab) == ["9", "3", "1", "1"]
}

test "a new name makes nothing stale, even if the steps came from a file with stray spaces" {
  tab = open_tab("/")
  open_edited_sample(tab, "The home page opens", "The home page opens ")
  tab.visit("/groups/1")
  tab.type("Name", "Log in")
  tab.click("Save")
  expect tally(tab) == ["9", "3", "1", "1"]
}

test "a half-written group says what it lacks" {
  tab = open_tab("/groups/new")
  tab.type("Expected after step 1", "It's gone")
  tab.click("Save")
  expect tab.is_visible("Give the group a name.")
  tab.type("Name", "Sign out")
  expect tab.is_visible("A step says what to expect, but not what to do.")
  tab.click("Remove step 1")
  expect tab.is_visible("Write at least one step.")
  tab.click("Add a step")
  tab.type("Step 1", "Press Sign out")
  tab.click("Save")
  expect tab.texts(css("article hgroup p"))
    == ["Used by 4 cases", "Used by 5 cases", "Used by 2 cases", "Used by 0 cases"]
}

test "leaving with unsaved changes asks first" {
  tab = open_tab("/groups/1")
  tab.type("Step 1", "Knock")
  tab.click("Cases")
  tab.click("Keep editing")
  expect tab.value("Step 1") == "Knock"
  tab.click("Cases")
  tab.click("Discard changes")
  expect tally(tab) == ["9", "3", "1", "1"]
}

test "another tab's save is pointed out, and doesn't erase what's being typed" {
  (tab, other) = (open_tab("/groups/1"), open_tab("/groups/1"))
  tab.type("Step 1", "Mine")
  other.type("Step 1", "Theirs")
  other.click("Save")
  wait(1s)
  expect tab.value("Step 1") == "Mine"
  tab.click("Open the newer version")
  expect tab.value("Step 1") == "Theirs"
}

test "the affected variations are listed before a save, and marked stale after it" {
  tab = open_tab("/groups/1")
  affected: List<Text> = [
    "TC-1.1 Customer",
    "TC-1.2 Book club member",
    "TC-5.1 Customer",
    "TC-6.1 Visa",
    "TC-6.2 Mastercard",
    "TC-7.1 No funds",
  ]
  tab.type("Step 1", "Open the shop and choose Log in")
  expect tab.texts(css(".impact h2")) == ["3 passes will go stale"]
  expect tab.texts(css(".impact b")) == ["R-1 will no longer be proven:"]
  expect tab.texts(css(".impact small")) == affected
  expect tab.texts(css(".impact .pill"))[2..4] == ["Pass goes stale", "Stays stale"]
  tab.click("Save")
  expect tab.texts(css(".reworded small")) == affected
  expect tab.texts(css(".reworded .pill")) == ["Stale"; 6]
  tab.click("Gather 6 to run")
  expect tab.texts(css(".queue small")) == affected
}

test "a variation whose wording comes out the same isn't affected" {
  tab = open_tab("/groups/1")
  tab.type("Step 2", "Enter ada@example.com and its password, and press Continue")
  expect tab.texts(css(".impact small")) == ["TC-1.2 Book club member"]
  tab.click("Save")
  expect tab.is_visible("That reworded 1 variation")
  tab.click("Undo")
  expect not tab.is_visible("That reworded 1 variation")
}

test "putting the old wording back makes its passes count again" {
  tab = open_tab("/groups/3")
  expect tab.texts(css(".users .quiet-link")) == ["Buy a book", "A declined card keeps the basket"]
  tab.type("Step 3", "Press Pay now")
  expect tab.is_visible("3 passes will count again.")
  tab.click("Save")
  expect tally(tab) == ["12", "0", "1", "1"]
}

test "an edit during a run doesn't get into its result" {
  tab = open_tab("/cases/7")
  tab.click("Run this case")
  other = open_tab("/groups/3")
  other.type("Step 3", "Press Buy")
  other.click("Save")
  wait(1s)
  expect tab.is_visible("Start over with the new steps")
  expect tab.texts(css(".instruction"))[6] == "Press Place order"
  pass_open_attempt(tab)
  expect tab.is_visible("0 of 1 done") and tab.texts(css(".instruction"))[6] == "Press Buy"
  tab.click("Results")
  tab.click(css("tbody tr:first-child a"))
  expect tab.texts(css(".instruction"))[6] == "Press Place order"
  expect tab.texts(css(".today h2")) == ["Stale"]
}

test "deleting a group leaves its steps in its cases, and every result as it was" {
  tab = open_tab("/cases/5")
  steps = tab.texts(css(".step"))
  expect steps.size == 8
  tab.visit("/groups/1")
  tab.type("Step 1", "This was never saved")
  tab.click("Delete group")
  expect tab.is_visible(
    "Its saved steps will first be copied into 4 cases, so no result will go stale. Your unsaved edit will be lost."
  )
  tab.click("Delete")
  expect tab.texts(css("article h2")) == ["Put a book in the basket", "Check out"]
  tab.visit("/cases/5")
  expect tab.texts(css(".step")) == steps
  expect tab.texts(css(".group-name")) == ["Put a book in the basket"]
  expect tally(tab) == ["9", "3", "1", "1"]
}

test "a new placeholder is pointed out, since the cases have no value for it" {
  tab = open_tab("/groups/3")
  tab.type("Step 3", `Press {button}`)
  expect tab.is_visible("3 variations will have a placeholder with no value.")
}

test "deleting a group says that its unsaved edit will be lost, and Cancel keeps that" {
  tab = open_tab("/groups/1")
  tab.click("Delete group")
  expect tab.is_visible("Its steps will first be copied into 4 cases, so no result will go stale.")
  tab.click("Cancel")
  tab.type("Step 1", "Open the shop and choose Log in")
  tab.click("Delete group")
  expect tab.is_visible(
    "Its saved steps will first be copied into 4 cases, so no result will go stale. Your unsaved edit will be lost."
  )
  tab.click("Cancel")
  expect tab.value("Step 1") == "Open the shop and choose Log in"
  click_each(tab, ["Delete group", "Delete", "Requirements", "TC-1.1 Customer: Passed"])
  expect tab.texts(css(".instruction"))[0] == "Open the shop and choose Sign in"
}

type Edit = nothing | taken_back | name | expected_result | added_step | removed_step

test "deleting a group warns exactly when there's an edit to lose, whether or not a case uses it" {
  set_time_limit(180s)
  tab = open_tab("/groups/1")
  if each(false, true) {
    tab.visit("/groups/new")
    tab.type("Name", "Unused")
    tab.type("Step 1", "Knock")
    click_each(tab, ["Save", "Edit Unused"])
  }

  made = Edit.all[each(0..6)]
  match made {
    :nothing => {}
    :taken_back => {
      for name in ["Other", tab.value("Name")] { tab.type("Name", name) }
    }
    :name => tab.type("Name", "Other")
    :expected_result => tab.type("Expected after step 1", "It opens")
    :added_step => {
      tab.click("Add a step")
      tab.type(css("textarea:focus"), "Ring")
    }
    :removed_step => tab.click("Remove step 1")
  }

  tab.click("Delete group")
  expect tab.has_text(css("dialog"), "unsaved edit will be lost")
    == (made is not :nothing | :taken_back)
}

test "after two saves and an Undo, the editor has the first, and Revert goes back to that" {
  tab = open_tab("/groups/1")
  for step in ["Knock", "Ring"] {
    tab.type("Step 1", step)
    tab.click("Save")
  }

  tab.click("Undo")
  expect tab.value("Step 1") == "Knock"
  tab.type("Step 1", "Wave")
  tab.click("Revert")
  expect tab.value("Step 1") == "Knock" and tab.is_disabled("Save")
  expect tally(tab) == ["6", "6", "1", "1"]
}

test "the editor says what an unsaved edit would do to each pass, failure and stale result" {
  tab = open_tab("/groups/2")
  tab.type("Step 2", "Press Add")
  expect tab.texts(css(".impact :is(h2, b)"))
    == ["3 passes will go stale", "R-1 will no longer be proven:"]
  expect tab.texts(css(".impact :is(small, .pill)")).chunks(2).map(pair => pair.join(": ")) == [
    "TC-4.1 Three copies: Pass goes stale",
    "TC-4.2 Zero copies: Failure goes stale",
    "TC-5.1 Customer: Pass goes stale",
    "TC-6.1 Visa: Stays stale",
    "TC-6.2 Mastercard: Stays stale",
    "TC-7.1 No funds: Stays stale",
    "TC-8.1 Ten percent off: Pass goes stale",
    "TC-8.2 Expired code: Not run",
  ]
}
