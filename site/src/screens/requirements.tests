import test_tabs { css, open_tab }

with test_tabs

test "a first visit shows where each of the sample's requirements stands" {
  tab = open_tab("/")
  expect tab.texts(css("h1")) == ["2 of 6 requirements proven"]
  expect tab.texts(css(".proof"))
    == ["Proven", "Proven", "Failing", "Stale", "Not proven yet", "No cases"]
  expect tab.texts(css(".legend li")) == ["9 passed", "3 stale", "1 failed", "1 not run"]
  expect tab.texts(css("a.is-stale")) == ["Visa", "Mastercard", "No funds"]
  expect tab.texts(css("[aria-label=R-3] li a")) == [
    "Change a quantity",
    "Three copies",
    "Zero copies",
    "The basket outlasts signing out",
    "Customer",
  ]
}
