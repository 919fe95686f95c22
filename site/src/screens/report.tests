import html
import test_tabs { BrowserTab, css, open_tab, wait }
import ../gestures {
  add_requirement, click_each, damage, download_text, fail_case, kept, open_file,
  open_tested_release, pass_case, rename_release, reword_sign_in, sign_off, start_empty,
  start_release, tally, ticked,
}

with test_tabs

// Opens a report from the list, in which the newest is number 1, and returns all that it says
// there and in its download.
fn read_report(tab: BrowserTab, number: Int) -> List<Text> {
  click_each(tab, ["Releases", css(".signed-report:nth-of-type({number})")])
  tab.texts(css(".report")) + [downloaded(tab)]
}

fn downloaded(tab: BrowserTab) -> Text {
  tab.click("Download the report")
  tab.downloads().last()?.text() else panic("nothing was downloaded")
}

test "signing off takes a name, and a comment while anything isn't proven" {
  tab = open_tested_release()
  (signer, comment, message) = each(
    ("Priya", " ", "Not everything is proven and passed, so add a comment."),
    (" ", "Payments ship later", "Give your name to sign off."),
  )
  sign_off(tab, signer, comment)
  expect tab.is_visible(message) and kept(tab).reports.is_empty()
}

test "a report shows what stood, with what isn't proven first, and changes no status" {
  tab = open_tested_release()
  sign_off(tab, "Priya", "Payments ship later")
  expect tab.texts(css("h1, .comment, .proven, .carried")) == [
    "Release 2.0",
    "Payments ship later",
    "2 of 6 requirements proven",
    "14 variations in all. 6 passes carried over from before this release.",
  ]
  expect tab.has_text(css(".signed"), "Signed off by Priya, Mar 1, 2027")
  expect tab.texts(css(".totals li"))
    == ["9 passed", "0 to retest", "3 stale", "1 failed", "1 not run"]
  expect tab.texts(css("section h2")).map(text => Text(text.first_bytes(3)))
    == ["R-3", "R-4", "R-5", "R-6", "R-1", "R-2"]
  expect tab.texts(css(".state .pill"))
    == ["Failing", "Stale", "Not proven yet", "No cases", "Proven", "Proven"]
  expect tab.texts(css(".state .muted"))
    == List.filled(5, Text("Not ticked to retest")) + ["Ticked to retest"]
  (basket, sign_in, search) =
    ("section:nth-of-type(1)", "section:nth-of-type(5)", "section:nth-of-type(6)")
  expect tab.texts(css("{basket} h3 small"))
    == ["TC-4.2 Zero copies", "TC-4.1 Three copies", "TC-5.1 Customer"]
  expect tab.texts(css("{basket} .name .pill")) == ["Failed", "Passed", "Passed"]
  expect tab.texts(css("{sign_in} h3 small")).has("TC-5.1 Customer")
  expect tab.texts(css("{basket} .result"))[0]
    .starts_with("Failed at step 3 before any release. Priya, Feb 27")
  expect tab.texts(css(".step.is-failed .instruction, .entry blockquote"))
    == ["Set its quantity to 0", "The line goes, but the total still says $9.00."]
  expect tab.texts(css("{sign_in} .result b")) == ["Carried over."; 4]
    and tab.count(css("{search} .result b")) == 0
  expect tab.texts(css("{search} .result")).count(text => text.starts_with("Passed on 2.0.")) == 3
  expect tab.has_text(css("section:nth-of-type(2)"), "Press Pay now")
  expect tally(tab) == ["9", "0", "3", "1", "1"]
}

test "a report stays as it was through any change, and goes with a download of everything" {
  set_time_limit(180s)
  tab = open_tested_release()
  sign_off(tab, "Priya", "Payments ship later")
  first = read_report(tab, 1)
  reword_sign_in(tab)
  fail_case(tab, 3)
  tab.visit("/cases/2")
  click_each(tab, ["More", "Delete", "Requirements", "More for R-5", "Delete"])
  rename_release(tab, "2.0 beta")
  tab.reload()
  expect read_report(tab, 1) == first and tab.texts(css("h1")) == ["Release 2.0"]
  expect tab.texts(css("section:nth-of-type(5) :is(.name .pill, .instruction)"))[..2]
    == ["Passed", "Open the shop and choose Sign in"]
  sign_off(tab, "Priya", "Not yet")
  expect tab.texts(css("h1, .proven")) == ["Release 2.0 beta", "0 of 5 requirements proven"]
  expect tab.texts(css("section:last-of-type :is(h2, h3 small)"))
    == ["Covers nothing", "TC-8.2 Expired code", "TC-8.1 Ten percent off"]
  second = read_report(tab, 1)

  click_each(tab, ["Your data", "Download", "Start empty"])
  expect tab.has_text(css("dialog.confirm"), "7 cases, 17 results, 1 release and 2 reports.")
  everything = tab.downloads().last()?.body else panic("it was just downloaded")
  tab.click("Replace")
  emptied = kept(tab)
  expect emptied.releases.is_empty() and emptied.reports.is_empty()
  open_file(tab, everything)
  tab.click("Cases")
  expect tab.is_visible("TC-8.1 Ten percent off: Retest")
  tab.visit("/releases")
  expect tab.texts(css(".release h2, .ticked")) == ["2.0 beta", "Ticked to retest: R-2."]
  expect read_report(tab, 1) == second and read_report(tab, 2) == first
}

test "two tabs that sign at once each add a report, which stays with its release" {
  (tab, other) = (open_tested_release(), open_tab("/releases"))
  other.click("Sign off…")
  other.type("Your name", "Mateo")
  other.type("Comment", "Mine")
  sign_off(tab, "Priya", "Mine")
  other.click("Sign off")
  start_release(other, "2.1")
  tab.click("Releases")
  wait(1s)
  for each_tab in [tab, other] {
    expect each_tab.count(css(".signed-report")) == 2
    expect each_tab.count(css(".release:last-child .signed-report")) == 2
  }
}

test "nothing is signed that another tab has put in place of the signer's release" {
  set_time_limit(120s)
  (tab, other) = (open_tested_release(), open_tab("/"))
  click_each(tab, ["Releases", "Sign off…"])
  tab.type("Your name", "Priya")
  tab.type("Comment", "Ship it")
  if each(true, false) {
    start_release(other, "2.1")
  } else {
    open_file(other, download_text(other))
  }

  wait(1s)
  tab.click("Sign off")
  expect tab.is_visible("This is no longer the current release, so nothing was saved.")
  expect tab.value("Comment") == "Ship it" and kept(other).reports.is_empty()
}

test "a report has an edit that its tab hadn't heard of yet" {
  tab = open_tested_release()
  saved = tab.stored(:unsent, "library") else panic("a library is saved")
  tab.store(:unsent, "library", saved.replace("Press Enter", "Press Go"), is_heard: false)
  sign_off(tab, "Priya", "Ship it")
  expect tab.texts(css(".proven")) == ["1 of 6 requirements proven"]
}

// A page's words, once it's been checked that it runs nothing and loads nothing.
fn words_in(page: Str) -> List<Text> {
  expect not page.contains("url(") and not page.contains("@import")
  var words = List<Text>()
  for token in html.tokens(page) {
    if token is :text(text) { words.push(text) }
    if token is :start(tag) {
      expect tag.name != "script" and ["src", "href"].all(name => tag.get(name) is none)
    }
  }

  words
}

test "a downloaded report stands alone, shows text as it was typed, and outlasts its library" {
  set_time_limit(120s)
  step = "Type <b>café</b> & go"
  tab = open_tab("/")
  start_empty(tab)
  add_requirement(tab)
  tab.click("Write a case for R-1")
  tab.type("Title", "</title><script>")
  tab.type("Step 1", step)
  tab.click("Save")
  start_release(tab, each("1.0", "</title><script>"))
  pass_case(tab, 1)
  sign_off(tab, "Mateo", "")
  expect tab.texts(css(".instruction")) == [step]
  page = downloaded(tab)
  expect page.contains(`<meta charset="utf-8">`)
  expect words_in(page).has(step) and words_in(page).has("1 of 1 requirement proven")
  before = read_report(tab, 1)
  _ = damage(tab)
  expect tab.count(css(".unreadable")) == 1 and read_report(tab, 1) == before
}

fn without_spaces(texts: [Text]) -> Text { texts.join("").replace(" ", "").replace("\n", "") }

test "a download says just what the page does" {
  set_time_limit(120s)
  tab = open_tested_release(only: [1, 2])
  fail_case(tab, 1)
  click_each(tab, ["Requirements", "More for R-5", "Delete"])
  sign_off(tab, "Priya", "Payments <i>ship</i> later")
  (_, body) = downloaded(tab).cut_text("</head>")
  shown = tab.texts(css(".report"))
  expect ["Covers nothing", "Not reached", "Retest", "Carried over"].all(
    it => shown[0].contains(it)
  )
  expect without_spaces(words_in(body else "")) == without_spaces(shown)
}

test "a note has room between it and the last step" {
  tab = open_tested_release()
  sign_off(tab, "Priya", "Payments ship later")
  step = tab.bounding_box(css(".step.is-failed"))
  expect tab.bounding_box(css(".entry blockquote")).y >= step.y + step.height + 8
}

test "signing starts with the name from Run, and the report's file is named for its release" {
  tab = open_tab("/run")
  tab.type("Your name", "Noor")
  click_each(tab, ["Releases", "Start a release"])
  tab.type("Name", "2.0")
  click_each(tab, ["Untick all", "Tick all", "Start"])
  expect ticked(tab) == ["Every requirement is ticked to retest."]
  tab.click("Sign off…")
  expect tab.value("Your name") == "Noor"
  tab.type("Comment", "Ship it")
  click_each(tab, ["Sign off", "Download the report"])
  expect tab.has_text(css(".signed"), "Signed off by Noor")
  expect tab.downloads().map(file => file.name) == ["stillgreen-2.0-report-1.html"]
}
