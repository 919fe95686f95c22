import test_tabs { css, open_tab }
import ./gestures {
  open_backup, pass_open_attempt, retype_sign_in, sign_off, start_release, take_back, tally,
}
import ./rules/backup { Backup }
import ./rules/fixtures { large_backup, release }
import ./rules/reports { Report, Signature }
import ./rules/variations { survey }

with test_tabs

test "the example in README.md runs as it's shown" {
  tab = open_tab("/")
  expect tally(tab) == ["9", "3", "1", "1"] and tab.is_visible("2 of 6 requirements proven")
  retype_sign_in(tab)
  expect tab.texts(css(".impact :is(h2, b)"))
    == ["3 passes will go stale", "R-1 will no longer be proven:"]
  tab.click("Save")
  expect tab.is_visible("That reworded 6 variations")
  expect tally(tab) == ["6", "6", "1", "1"] and tab.is_visible("1 of 6 requirements proven")
  tab.click("Gather 8 to run")
  expect tab.texts(css(".which")) == ["TC-1.1 Customer"]
  for _ in 0..8 { pass_open_attempt(tab) }
  expect tab.is_visible("That's the round finished")
  tab.click("See what's proven")
  expect tab.is_visible("5 of 6 requirements proven")
  expect tab.texts(css("[aria-label=R-6] .proof")) == ["No cases"]
}

test "an unknown address leads back to the start" {
  tab = open_tab("/nowhere")
  tab.click("Go to the requirements")
  expect tab.address() == "/"
}

test "every screen fits a phone" {
  set_time_limit(120s)
  tab = open_tab("/")
  tab.resize(360, 740)
  tab.click("Gather 5 to run")
  for address in [
    "/", "/cases", "/cases/6", "/cases/6/edit", "/groups", "/groups/1", "/run", "/results",
    "/results/sample-10", "/releases",
  ] {
    tab.visit(address)
    expect not tab.overflows_horizontally(css("html"))
  }
}

test "releases, their reports and what they add to other screens fit a phone" {
  set_time_limit(120s)
  tab = open_tab("/")
  tab.resize(360, 740)
  tab.click("Gather 5 to run")
  start_release(tab, "long".repeat(20))
  sign_off(tab, "long".repeat(20), "long".repeat(20))
  for address in [tab.address(), "/releases", "/", "/run", "/results"] {
    tab.visit(address)
    expect not tab.overflows_horizontally(css("html"))
  }
}

test "clicking and typing at random breaks nothing" {
  set_time_limit(120s)
  open_tab(each("/", "/cases/6/edit", "/groups/1", "/run", "/releases")).run_random_steps(60)
}

test "a library of 900 variations can be opened, have a release taken back, be reworded and run" {
  set_time_limit(180s)
  tab = open_tab("/")
  open_backup(tab, large_backup())
  expect tally(tab) == ["900", "0", "0", "0"]
  start_release(tab, "2.0")
  expect tally(tab) == ["0", "900", "0", "0", "0"]
  take_back(tab)
  expect tally(tab) == ["900", "0", "0", "0"]
  tab.click("Shared steps")
  tab.click("Edit Sign in")
  tab.type("Step 2", "Sign in as Ann")
  expect tab.texts(css(".impact h2")) == ["600 passes will go stale"]
  tab.click("Save")
  tab.click("Gather 600 to run")
  pass_open_attempt(tab)
  expect tally(tab) == ["301", "599", "0", "0"]
}

test "twenty reports of 900 variations fit, and take none of the library's room" {
  set_time_limit(400s)
  (large, current) = (large_backup(), release(1, "2.0", unticked: [1]))
  variations = survey(large.library, large.runs, current)
  signature = Signature { release: current.id, signer: "Ann", comment: "Soon", at: Moment.epoch() }
  var reports = List<Report>()
  for number in 1..=19 {
    reports.push(sign(signature, large.library, variations, [current], "{number}", number))
  }

  tab = open_tab("/")
  open_backup(tab, Backup { ..large, releases: [current], reports })
  library = tab.stored(:unsent, "library")
  sign_off(tab, "Priya", "The twentieth")
  expect tab.texts(css(".totals li"))[..2] == ["18 passed", "882 to retest"]
  expect tab.count(css(".entry")) == 900 and not tab.overflows_horizontally(css("html"))
  tab.click("Download the report")
  expect tab.downloads()[0].text().split_text(`class="entry"`).list().size == 901
  tab.visit("/releases")
  expect tab.count(css(".signed-report")) == 20 and tab.count(css("main > [role=alert]")) == 0
  expect tab.stored(:unsent, "library") == library
}
