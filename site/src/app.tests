import json
import test_tabs { css, open_tab }
import ./gestures { pass_open_attempt, tally }
import ./rules/fixtures { large_backup }

with test_tabs

test "an unknown address leads back to the start" {
  tab = open_tab("/nowhere")
  tab.click("Go to the requirements")
  expect tab.address() == "/"
}

test "every screen fits a phone" {
  set_time_limit(120s)
  tab = open_tab("/")
  tab.resize(360, 740)
  tab.click("Gather 5 to run")
  for address in [
    "/", "/cases", "/cases/6", "/cases/6/edit", "/groups", "/groups/1", "/run", "/results",
    "/results/sample-10",
  ] {
    tab.visit(address)
    expect not tab.overflows_horizontally(css("html"))
  }
}

test "clicking and typing at random breaks nothing" {
  set_time_limit(120s)
  open_tab(each("/", "/cases/6/edit", "/groups/1", "/run")).run_random_steps(60)
}

test "a library of 900 variations can be opened, reworded and run" {
  set_time_limit(180s)
  tab = open_tab("/")
  tab.click("Your data")
  tab.add_file("large.json", "application/json", json.encode(large_backup()))
  tab.type(css("input[type=file]"), "large.json")
  tab.click("Replace")
  expect tally(tab) == ["900", "0", "0", "0"]
  tab.click("Shared steps")
  tab.click("Edit Sign in")
  tab.type("Step 2", "Sign in as Ann")
  expect tab.texts(css(".impact h2")) == ["600 passes will go stale"]
  tab.click("Save")
  tab.click("Gather 600 to run")
  pass_open_attempt(tab)
  expect tally(tab) == ["301", "599", "0", "0"]
}
