import test_tabs { css, open_tab }

with test_tabs

test "the newest results come first, each with whether it counts" {
  tab = open_tab("/results")
  expect tab.count(css("tbody tr")) == 13
  expect tab.texts(css("tbody .code"))[..2] == ["TC-8.1 Ten percent off", "TC-7.1 No funds"]
  expect tab.texts(css("tbody tr > :nth-child(3)"))[..5]
    == ["Counts", "Stale", "Stale", "Stale", "Counts"]
}

test "a stale result shows the steps as they were" {
  tab = open_tab("/cases/6")
  expect tab.texts(css(".instruction"))[6] == "Press Place order"
  tab.click(css(".past-run"))
  expect tab.texts(css(".instruction"))[6] == "Press Pay now"
  expect tab.texts(css("del")) == ["Pay now"] and tab.texts(css(".today h2")) == ["Stale"]
}

test "a failure shows its step and its note" {
  tab = open_tab("/results/sample-8")
  expect tab.texts(css(".step.is-failed .instruction")) == ["Set its quantity to 0"]
  expect tab.is_visible("The line goes, but the total still says $9.00.")
}
