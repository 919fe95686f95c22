import test_tabs { css, open_tab }

with test_tabs

test "each variation has its own wording and its own result" {
  tab = open_tab("/cases/4")
  expect tab.texts(css(".instruction"))
    == ["Search for Emma and open the first match", "Press Add to basket", "Set its quantity to 3"]
  expect tab.texts(css(".standing")) == ["Passed"]
  tab.click("Zero copies")
  expect tab.texts(css(".expected")) == ["The basket's count goes up by one", "The total is $0.00"]
  expect tab.texts(css(".past-run .pill")) == ["Failed at step 3"]
}

test "a stale variation shows the words that changed" {
  tab = open_tab("/cases/6")
  expect tab.texts(css(".past-run .pill")) == ["Passed, now stale"]
  expect tab.texts(css("del")) == ["Pay now"] and tab.texts(css("ins")) == ["Place order"]
}

test "a case that isn't there says so" {
  expect open_tab("/cases/99").is_visible("There's no such case")
}
