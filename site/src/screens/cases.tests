import test_tabs { css, open_tab, wait }

with test_tabs

test "each case is listed with what it covers and its variations" {
  tab = open_tab("/cases")
  expect tab.texts(css("tbody tr > :nth-child(2)"))
    == ["R-1", "R-1", "R-2", "R-3", "R-1, R-3", "R-4", "R-4", "R-5"]
  tab.click("TC-4.2 Zero copies: Failed")
  expect tab.texts(css("[role=tab][aria-selected=true]")) == ["Zero copies"]
}

test "the search reads the expanded wording" {
  tab = open_tab("/cases")
  tab.type(css("input[type=search]"), "kindred")
  wait(1s)
  expect tab.texts(css("tbody .code")) == ["TC-3", "TC-5"]
}

test "a case sorts by its most urgent variation" {
  tab = open_tab("/cases")
  tab.click(css("thead th:nth-child(3) button"))
  expect tab.texts(css("tbody .code"))[..4] == ["TC-4", "TC-6", "TC-7", "TC-8"]
}
