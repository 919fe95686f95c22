import json
import test_tabs { BrowserTab, css, open_tab, wait }
import ../gestures {
  add_requirement, click_each, damage, download_text, go_to_run, kept, load_sample, open_file,
  open_newest_result, open_tested_release, pass_case, pass_open_attempt, release_names,
  rename_release, retype_sign_in, reword_sign_in, sign_off, start_empty, start_release, take_back,
  tally, tick_requirement, ticked,
}
import ../rules/runs { Run }

with test_tabs

test "releases are listed newest first, in every tab, and only the newest can be changed" {
  (tab, other) = (open_tab("/releases"), open_tab("/releases"))
  expect tab.has_text(css("main"), "There are no releases yet.")
  start_release(tab, " 2.0 ", only: [3])
  tab.click("Start a release")
  expect tab.count(css(".ticks :checked")) == 6
  tab.click("Cancel")
  start_release(tab, "1.9")
  rename_release(tab, "2.1")
  wait(1s)
  tab.reload()
  for each_tab in [tab, other] {
    expect release_names(each_tab) == ["2.1", "2.0"]
    expect each_tab.count(css(".release:last-child button")) == 0
  }
}

test "a name that's blank or taken is refused" {
  tab = open_tab("/")
  start_release(tab, "2.0")
  (name, message) =
    each((" 2.0 ", "Another release has that name."), (" ", "Give the release a name."))
  start_release(tab, name)
  expect tab.is_visible(message)
  tab.click("Cancel")
  expect release_names(tab) == ["2.0"]
}

test "a requirement that's added later is ticked, even in place of a library that can't be read" {
  tab = open_tab("/")
  start_release(tab, "2.0", only: [3])
  is_lost = each(false, true)
  if is_lost { _ = damage(tab) }
  tab.click("Requirements")
  add_requirement(tab)
  expect ticked(tab) == [
    if is_lost { "Every requirement is ticked to retest." } else { "Ticked to retest: R-3, R-7." },
  ]
}

test "a change is refused once another tab has started a newer release" {
  tab = open_tab("/")
  start_release(tab, "2.0")
  tab.click("Edit")
  tab.type("Name", "2.0 beta")
  start_release(open_tab("/"), "2.1")
  wait(1s)
  tab.click("Save")
  expect tab.is_visible("This is no longer the current release, so nothing was saved.")
  expect kept(tab).releases.map(it => it.name) == ["2.1", "2.0"]
}

test "an editor says when another tab has changed its release" {
  tab = open_tab("/")
  start_release(tab, "2.0")
  tab.click("Edit")
  rename_release(open_tab("/"), "2.0 beta")
  wait(1s)
  tab.click("Open the newer version")
  expect tab.value("Name") == "2.0 beta"
}

test "ticks don't follow a release that's being edited into the library that replaces its own" {
  tab = open_tab("/")
  start_release(tab, "2.0", only: [3])
  tab.click("Edit")
  load_sample(open_tab("/"))
  wait(1s)
  expect tab.has_text(css("dialog"), "Saving will add it as a new one.")
  tab.click("Save")
  expect kept(tab).releases.map(it => (it.name, it.unticked.size)) == [("2.0", 0)]
}

test "two tabs that start a release at once keep both, and agree on which is current" {
  (tab, other) = (open_tab("/releases"), open_tab("/releases"))
  for (each_tab, name) in [(tab, "2.0"), (other, "2.1")] {
    each_tab.click("Start a release")
    each_tab.type("Name", name)
  }

  for each_tab in [tab, other] { each_tab.click("Start") }
  wait(1s)
  expect release_names(tab) == ["2.1", "2.0"] and release_names(other) == release_names(tab)
}

test "releases go with a download, and with replacing everything" {
  tab = open_tab("/")
  start_release(tab, "2.0")
  start_release(tab, "2.1", only: [2])
  file = download_text(tab)
  load_sample(tab)
  tab.click("Releases")
  expect release_names(tab) == []
  open_file(tab, file)
  tab.reload()
  expect ticked(tab) == ["Ticked to retest: R-2."] and release_names(tab) == ["2.1", "2.0"]
}

fn proofs(tab: BrowserTab) -> List<Text> {
  tab.click("Requirements")
  tab.texts(css(".proof"))
}

fn offers(tab: BrowserTab, count: Int) -> Bool {
  tab.click("Requirements")
  tab.is_visible("Gather {count} to run")
}

fn to_retest(tab: BrowserTab) -> List<Text> {
  tab.click("Cases")
  tab.texts(css("a.is-retest"))
}

const unproven = "Not proven yet"

test "a release with everything ticked asks for every pass again, and so does the next" {
  set_time_limit(120s)
  tab = open_tab("/")
  start_release(tab, "2.0")
  expect proofs(tab) == [unproven, unproven, "Failing", "Stale", unproven, "No cases"]
  expect tab.texts(css("h1, .current-release"))
    == ["0 of 6 requirements proven", "Testing release 2.0"]
  expect tab.texts(css(".legend li"))
    == ["0 passed", "9 to retest", "3 stale", "1 failed", "1 not run"]
  tab.click("Gather 14 to run")
  tab.click("Run TC-3.1")
  for _ in 0..3 { pass_open_attempt(tab) }
  expect tab.count(css("[aria-label=Done] button")) == 3
  expect proofs(tab)[1] == "Proven" and offers(tab, 11)
  tab.click("Results")
  releases = tab.texts(css("tbody tr > :nth-child(4)"))
  expect releases.size == 16 and releases.count(name => name == "2.0") == 3
  start_release(tab, "2.1")
  go_to_run(tab)
  expect tab.texts(css("[aria-label='To run'] [aria-label^='Run TC-3'] .pill")) == ["Retest"; 3]
  expect tab.is_visible("0 of 14 done")
}

fn toggle(tab: BrowserTab, numbers: [Int]) {
  click_each(tab, ["Releases", "Edit"])
  for number in numbers { tick_requirement(tab, number) }
  tab.click("Save")
}

test "only the cases of ticked requirements are retested, and those that cover nothing" {
  set_time_limit(120s)
  tab = open_tab("/")
  start_release(tab, "2.0", only: [3])
  expect to_retest(tab) == ["Three copies", "Customer"]
    and tab.is_visible("TC-5.1 Customer: Retest")
  expect proofs(tab)[..2] == [unproven, "Proven"] and offers(tab, 7)
  toggle(tab, [2])
  expect offers(tab, 10)
  toggle(tab, [2, 3])
  expect tally(tab) == ["9", "0", "3", "1", "1"] and offers(tab, 5)
  click_each(tab, ["More for R-2", "Delete"])
  expect to_retest(tab) == ["By title", "By author", "By ISBN"] and offers(tab, 8)
  tab.click("Undo")
  expect offers(tab, 5)
}

test "rewording makes a pass that's to be retested stale, until the wording is put back" {
  set_time_limit(120s)
  tab = open_tab("/")
  start_release(tab, "2.0")
  retype_sign_in(tab)
  expect tab.count(css(".impact .variation-line")) == 6
  expect tab.texts(css(".impact h2")) == ["3 passes will go stale"]
  tab.click("Save")
  expect tally(tab) == ["0", "6", "6", "1", "1"]
  retype_sign_in(tab, step: "Open the shop and choose Sign in")
  expect tab.texts(css(".impact .is-retest")) == ["Back to retest"; 3]
  tab.click("Save")
  expect tally(tab) == ["0", "9", "3", "1", "1"]
  click_each(tab, ["Shared steps", "Edit Sign in", "Delete group", "Delete"])
  expect tally(tab) == ["0", "9", "3", "1", "1"]
}

test "Retest is a pass's standing, and a filter for cases once there's a release" {
  set_time_limit(120s)
  tab = open_tab("/cases")
  (status, retest) =
    (css(":not(th) > button", text: "Status"), css("label:has([type=checkbox])", showing: "Retest"))
  tab.click(status)
  expect tab.count(retest) == 0
  tab.press("escape")
  start_release(tab, "2.0", only: [2, 5])
  click_each(tab, ["Cases", status, retest])
  tab.press("escape")
  expect tab.texts(css("tbody .code")) == ["TC-3", "TC-8"]
  open_newest_result(tab)
  expect tab.texts(css(".today h2")) == ["Retest"]
  tab.click("Open the case")
  expect tab.texts(css(".standing, .past-run .pill")) == ["Retest", "Passed, to retest"]
}

// All that's said on each screen but Releases.
fn other_screens(tab: BrowserTab) -> List<Text> {
  var texts = List<Text>()
  for address in ["/", "/cases", "/groups", "/run", "/results"] {
    tab.click(css("nav a[href='{address}']"))
    texts.extend(tab.texts(css("main")))
  }

  texts
}

test "taking back the only release asks first, and leaves the page as it was before" {
  set_time_limit(120s)
  tab = open_tab("/")
  before = other_screens(tab)
  start_release(tab, "2.0")
  tab.click("Take back…")
  expect tab.is_visible("Take back 2.0?")
    and tab.has_text(css("dialog"), "There will be no release.")
  tab.click("Cancel")
  expect release_names(tab) == ["2.0"] and tally(tab) == ["0", "9", "3", "1", "1"]
  take_back(tab)
  expect tab.has_text(css("main"), "There are no releases yet.")
  for _ in 0..2 {
    expect tally(tab) == ["9", "3", "1", "1"] and offers(tab, 5)
    expect tab.texts(css("h1, .current-release")) == ["2 of 6 requirements proven"]
    expect other_screens(tab) == before
    tab.reload()
  }

  start_release(tab, "2.0")
  expect release_names(tab) == ["2.0"] and tally(tab) == ["0", "9", "3", "1", "1"]
}

test "taking a release back makes the one before current, with its ticks, passes and round" {
  set_time_limit(120s)
  tab = open_tested_release()
  start_release(tab, "2.1")
  expect tally(tab) == ["0", "9", "3", "1", "1"]
  tab.click("Releases")
  expect tab.count(css(".release:last-child button")) == 0
  tab.click("Take back…")
  expect tab.is_visible("Take back 2.1?")
    and tab.has_text(css("dialog"), "2.0 will be the current release again.")
  tab.click("Take back")
  expect tab.texts(css(".release :is(h2, .badge, .ticked)"))
    == ["2.0", "Current", "Ticked to retest: R-2."]
  expect tally(tab) == ["9", "0", "3", "1", "1"]
  go_to_run(tab)
  expect tab.is_visible("3 of 3 done")
  tab.click("Results")
  expect tab.count(css("tbody tr")) == 16
  sign_off(tab, "Priya", "Payments ship later")
  expect tab.texts(css("h1, .proven, .carried")) == [
    "Release 2.0",
    "2 of 6 requirements proven",
    "14 variations in all. 6 passes carried over from before this release.",
  ]
}

test "edits outlast taking a release back, and can no longer be undone" {
  set_time_limit(120s)
  tab = open_tab("/")
  start_release(tab, "2.0", only: [3])
  start_release(tab, "2.1")
  tab.click("Requirements")
  add_requirement(tab)
  reword_sign_in(tab)
  click_each(tab, ["Releases", "Take back…", "Cancel"])
  expect tab.is_visible("Undo")
  take_back(tab)
  expect not tab.is_visible("Undo") and ticked(tab) == ["Ticked to retest: R-3, R-7."]
  expect tally(tab) == ["5", "1", "6", "1", "1"]
  expect tab.texts(css("h1")) == ["1 of 7 requirements proven"]
  expect to_retest(tab) == ["Three copies"]
  click_each(tab, ["Shared steps", "Edit Sign in"])
  expect tab.value("Step 1") == "Open the shop and choose Log in"
}

test "releases are taken back in turn, in every tab and in later downloads" {
  set_time_limit(120s)
  (tab, other) = (open_tab("/"), open_tab("/releases"))
  for name in ["2.0", "2.1", "2.2"] { start_release(tab, name) }
  for _ in 0..2 { take_back(tab) }
  wait(1s)
  expect other.texts(css(".release :is(h2, .badge)")) == ["2.0", "Current"]
  file = download_text(tab)
  start_empty(tab)
  expect ["2.0", "2.1", "2.2"].map(name => file.contains("\"{name}\"")) == [true, false, false]
  open_file(tab, file)
  tab.click("Releases")
  expect release_names(tab) == ["2.0"] and tally(tab) == ["0", "9", "3", "1", "1"]
}

test "agreeing to take a release back does nothing once another tab has started a newer release" {
  tab = open_tab("/")
  for name in ["2.0", "2.1"] { start_release(tab, name) }
  tab.click("Take back…")
  start_release(open_tab("/"), "2.2")
  tab.click("Take back")
  expect tab.is_visible("Another tab has started a newer release, so nothing was taken back.")
  expect tab.texts(css(".release :is(h2, .badge)")) == ["2.2", "Current", "2.1", "2.0"]
}

test "a release with a result or a report says why it can't be taken back, and doesn't ask" {
  set_time_limit(120s)
  tab = open_tab("/")
  start_release(tab, "2.0")
  is_signed = each(false, true)
  if is_signed { sign_off(tab, "Priya", "Ship it") } else { pass_case(tab, 2) }
  before = kept(tab)
  click_each(tab, ["Releases", "Take back…"])
  reason = if is_signed { "it has been signed off" } else { "a result has been recorded on it" }
  expect tab.is_visible("This release can't be taken back, since {reason}.")
  expect not tab.is_visible("Take back 2.0?") and kept(tab) == before
}

table Meanwhile | message: Str {
  replaced      | "Everything was replaced in another tab, so nothing was taken back."
  taken_back    | "That release has already gone, so nothing was taken back."
  started_again | "That release has already gone, so nothing was taken back."
  renamed       | "Another tab has renamed that release, so nothing was taken back."
  tested        | "This release can't be taken back, since a result has been recorded on it."
  signed        | "This release can't be taken back, since it has been signed off."
}

test "a release isn't taken back, and the page says why, if another tab has got in the way" {
  set_time_limit(180s)
  (tab, other) = (open_tab("/"), open_tab("/"))
  for name in ["2.0", "2.1"] { start_release(tab, name) }
  tab.click("Take back…")
  meanwhile = Meanwhile.all[each(0..6)]
  match meanwhile {
    // The new library has a current release with the same id and name.
    :replaced => open_file(other, download_text(other))
    :taken_back => take_back(other)
    :started_again => {
      take_back(other)
      start_release(other, "2.1")
    }
    :renamed => rename_release(other, "2.2")
    :tested => pass_case(other, 2)
    :signed => sign_off(other, "Priya", "Ship it")
  }

  before = kept(other)
  tab.click("Take back")
  expect tab.is_visible(meanwhile.message) and kept(other) == before
}

test "a release isn't taken back just before its tab hears of a replacement" {
  tab = open_tab("/")
  start_release(tab, "2.0")
  tab.click("Take back…")
  tab.store(:unsent, "library", `{"identity": "another"}`, is_heard: false)
  tab.click("Take back")
  expect tab.is_visible(Meanwhile.replaced.message)
}

test "a release that another tab takes back is saved as a new one, and can't be signed off" {
  set_time_limit(120s)
  (editor, signer) = (open_tab("/"), open_tab("/releases"))
  start_release(editor, "2.0")
  start_release(editor, "2.1", only: [3])
  editor.click("Edit")
  signer.click("Sign off…")
  signer.type("Your name", "Priya")
  signer.type("Comment", "Ship it")
  take_back(open_tab("/"))
  expect editor.has_text(css("dialog"), "Saving will add it as a new one.")
  editor.click("Save")
  signer.click("Sign off")
  expect signer.is_visible("This is no longer the current release, so nothing was saved.")
  expect ticked(editor) == ["Ticked to retest: R-3."] and release_names(editor) == ["2.1", "2.0"]
}

test "a release stays, as it was, if a result on it was saved just as it was taken back" {
  tab = open_tab("/")
  start_release(tab, "2.0", only: [2])
  before = kept(tab)
  take_back(tab)
  late = Run { ..before.runs[2], id: "late", number: 14, release: before.releases[0].id }
  tab.store_file("runs/late", json.encode(late))
  expect kept(tab).releases == before.releases
}
