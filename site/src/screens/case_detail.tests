import test_tabs { css, open_tab }
import ../gestures { shown_wording }

with test_tabs

test "each variation has its own wording and its own result" {
  tab = open_tab("/cases/4")
  expect tab.texts(css(".instruction"))
    == ["Search for Emma and open the first match", "Press Add to basket", "Set its quantity to 3"]
  expect tab.texts(css(".standing")) == ["Passed"]
  tab.click("Zero copies")
  expect tab.texts(css(".expected")) == ["The basket's count goes up by one", "The total is $0.00"]
  expect tab.texts(css(".past-run .pill")) == ["Failed at step 3"]
}

test "a stale variation shows the words that changed" {
  tab = open_tab("/cases/6")
  expect tab.texts(css(".past-run .pill")) == ["Passed, now stale"]
  expect tab.texts(css("del")) == ["Pay now"] and tab.texts(css("ins")) == ["Place order"]
}

test "a case that isn't there says so" {
  expect open_tab("/cases/99").is_visible("There's no such case")
}

// This screen fills in the values by itself, so as to mark them, and no claim covers that.
test "awkward braces and values read the same on a case's screen as on its sheet" {
  tab = open_tab("/cases/2/edit")
  tab.type("Step 1", `Send {"id": {id}} or { id } or {{id}{other}`)
  tab.type("Expected after step 2", `{other} and {blank} and {id`)
  tab.type("id in row 1", `{other}`)
  tab.type("other in row 1", "<b>é")
  tab.click("Save")
  wording: List<Text> = [
    `Send {"id": {other}} or { id } or {{other}<b>é`,
    "Enter ada@example.com and a wrong password",
    `<b>é and {blank} and {id`,
  ]
  expect shown_wording(tab) == wording
  tab.click("Run this case")
  expect shown_wording(tab) == wording
}
