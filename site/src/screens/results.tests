import test_tabs { css, open_tab, wait }
import ../gestures {
  click_each, open_newest_result, pass_case, rename_release, search, start_release,
}

with test_tabs

test "the newest results come first, each with whether it counts" {
  tab = open_tab("/results")
  expect tab.count(css("tbody tr")) == 13
  expect tab.texts(css("tbody .code"))[..2] == ["TC-8.1 Ten percent off", "TC-7.1 No funds"]
  expect tab.texts(css("tbody tr > :nth-child(3)"))[..5]
    == ["Counts", "Stale", "Stale", "Stale", "Counts"]
}

test "a stale result shows the steps as they were" {
  tab = open_tab("/cases/6")
  expect tab.texts(css(".instruction"))[6] == "Press Place order"
  tab.click(css(".past-run"))
  expect tab.texts(css(".instruction"))[6] == "Press Pay now"
  expect tab.texts(css("del")) == ["Pay now"] and tab.texts(css(".today h2")) == ["Stale"]
}

test "a failure shows its step and its note" {
  tab = open_tab("/results/sample-8")
  expect tab.texts(css(".step.is-failed .instruction")) == ["Set its quantity to 0"]
  expect tab.is_visible("The line goes, but the total still says $9.00.")
}

test "results show their release's present name, and can be filtered by it" {
  set_time_limit(120s)
  tab = open_tab("/results")
  expect not tab.has_text(css("main"), "Release")
  start_release(tab, "2.0")
  pass_case(tab, 3)
  tab.click("Results")
  expect tab.texts(css("tbody tr > :nth-child(4)"))
    == List.filled(3, Text("2.0")) + List.filled(13, Text("No release"))
  rename_release(open_tab("/"), "2.0, beta")
  wait(1s)
  tab.click(css(":not(th) > button", text: "Release"))
  tab.click(css("label:has([type=checkbox])", showing: "2.0, beta"))
  tab.press("escape")
  expect tab.texts(css("tbody tr > :nth-child(4)")) == ["2.0, beta"; 3]
  open_newest_result(tab)
  expect tab.is_visible("Release 2.0, beta")
  tab.click("Open the case")
  expect tab.has_text(css(".past-run:first-of-type"), "2.0, beta")
}

test "searching the results reads their notes" {
  tab = open_tab("/cases/4/edit")
  tab.type("total in row 1", "$28.00")
  click_each(tab, ["Save", "Results"])
  expect search(tab, "total still says") == ["TC-4.2 Zero copies"]
}
