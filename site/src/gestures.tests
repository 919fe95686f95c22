// What a person does again and again in the page tests.
import json
import test_tabs { BrowserTab, css, open_blank_tab, open_tab, wait }
import ./rules/backup { Backup }
import ./rules/releases { Release }
import ./rules/sample

pub fn click_each(tab: BrowserTab, labels: [Str]) {
  for label in labels { tab.click(label) }
}

// Reading the page

// The counts on the first screen: passed, to retest if there's a release, stale, failed and not
// run.
pub fn tally(tab: BrowserTab) -> List<Text> {
  tab.click("Requirements")
  tab.texts(css(".legend b"))
}

pub fn release_names(tab: BrowserTab) -> List<Text> { tab.texts(css(".release h2")) }

// What Releases says of the current release's ticks.
pub fn ticked(tab: BrowserTab) -> List<Text> {
  tab.click("Releases")
  tab.texts(css(".ticked"))
}

// Every instruction and expected result that's on the screen, in order.
pub fn shown_wording(tab: BrowserTab) -> List<Text> { tab.texts(css(".instruction, .expected")) }

// The code of each row that the screen's table lists for these words.
pub fn search(tab: BrowserTab, words: Str) -> List<Text> {
  tab.type(css("input[type=search]"), words)
  wait(1s)
  tab.texts(css("tbody .code"))
}

pub fn open_newest_result(tab: BrowserTab) {
  tab.click("Results")
  tab.click(css("tbody tr:first-child a"))
}

// Every field of the library and its results, as the browser has kept them.
pub fn kept(tab: BrowserTab) -> Backup {
  tab.reload()
  download(tab)
}

// The same, as this tab has them now.
pub fn download(tab: BrowserTab) -> Backup {
  Backup.read(download_text(tab)) else panic("the download can't be opened")
}

pub fn download_text(tab: BrowserTab) -> Text {
  click_each(tab, ["Your data", "Download", "Close"])
  tab.downloads().last()?.text() else panic("nothing was downloaded")
}

// Editing

pub fn add_requirement(tab: BrowserTab, title: Str = "Fast") {
  tab.click("New requirement")
  tab.type("Title", title)
  tab.click("Save")
}

// `covering` is a requirement that has no case yet.
pub fn write_case(tab: BrowserTab, title: Str, step: Str, covering: Str? = none) {
  if covering is some(code) {
    click_each(tab, ["Requirements", "Write a case for {code}"])
  } else {
    click_each(tab, ["Cases", "New case"])
  }

  tab.type("Title", title)
  tab.paste("Step 1", step)
  tab.click("Save")
}

// Types a new first step for the group "Sign in", and doesn't save it.
pub fn retype_sign_in(tab: BrowserTab, step: Str = "Open the shop and choose Log in") {
  click_each(tab, ["Shared steps", "Edit Sign in"])
  tab.type("Step 1", step)
}

pub fn reword_sign_in(tab: BrowserTab) {
  retype_sign_in(tab)
  tab.click("Save")
}

// Running

pub fn go_to_run(tab: BrowserTab) { tab.click(css("nav a[href='/run']")) }

// A new tab with the sheet of TC-1.1 open, and TC-1.2 waiting.
pub fn open_first_sheet() -> BrowserTab {
  tab = open_tab("/cases/1")
  tab.click("Run 2 variations")
  tab
}

pub fn tick(tab: BrowserTab, number: Int) { tab.click(css("label.step:nth-child({number}) input")) }

pub fn pass_open_attempt(tab: BrowserTab) {
  tab.click(css("label.step:last-child input"))
  tab.click("Pass")
}

pub fn fail_open_attempt(tab: BrowserTab) { click_each(tab, ["Fail…", "Record the failure"]) }

// Runs and passes all of a case's variations. The page is only loaded afresh if it's elsewhere.
pub fn pass_case(tab: BrowserTab, id: Int) {
  for _ in 0..run_case(tab, id) { pass_open_attempt(tab) }
}

// The same, but it fails the first variation and leaves any others.
pub fn fail_case(tab: BrowserTab, id: Int, note: Str = "") {
  _ = run_case(tab, id)
  tab.type("Note", note)
  fail_open_attempt(tab)
}

// Returns how many variations there are to run.
fn run_case(tab: BrowserTab, id: Int) -> Int {
  if tab.address() != "/cases/{id}" { tab.visit("/cases/{id}") }
  count = tab.count(css("[role=tab]"))
  tab.click(css("header button.primary"))
  count
}

// Releases

pub fn tick_requirement(tab: BrowserTab, number: Int) {
  tab.click(css(".ticks label:nth-child({number}) input"))
}

// Everything is ticked, unless `only` lists the requirements that are.
pub fn start_release(tab: BrowserTab, name: Str, only: [Int]? = none) {
  click_each(tab, ["Releases", "Start a release"])
  tab.type("Name", name)
  if only is some(numbers) {
    tab.click("Untick all")
    for number in numbers { tick_requirement(tab, number) }
  }

  tab.click("Start")
}

// A new tab, in which 2.0 retests `only` these requirements, and R-2's case has passed on it.
pub fn open_tested_release(only: [Int] = [2]) -> BrowserTab {
  tab = open_tab("/")
  start_release(tab, "2.0", only: only)
  pass_case(tab, 3)
  tab
}

pub fn rename_release(tab: BrowserTab, name: Str) {
  click_each(tab, ["Releases", "Edit"])
  tab.type("Name", name)
  tab.click("Save")
}

pub fn take_back(tab: BrowserTab) { click_each(tab, ["Releases", "Take back…", "Take back"]) }

pub fn sign_off(tab: BrowserTab, signer: Str, comment: Str) {
  click_each(tab, ["Releases", "Sign off…"])
  tab.type("Your name", signer)
  tab.type("Comment", comment)
  tab.click("Sign off")
}

// Replacing everything

pub fn start_empty(tab: BrowserTab) { click_each(tab, ["Your data", "Start empty", "Replace"]) }
pub fn load_sample(tab: BrowserTab) { click_each(tab, ["Your data", "Load the sample", "Replace"]) }

// This stops at the page's question, or its refusal.
pub fn choose_file(tab: BrowserTab, contents: [u8]) {
  tab.click("Your data")
  tab.add_file("library.json", "application/json", contents)
  tab.type(css("input[type=file]"), "library.json")
}

pub fn open_file(tab: BrowserTab, contents: [u8]) {
  choose_file(tab, contents)
  tab.click("Replace")
}

pub fn open_backup(tab: BrowserTab, contents: Backup) { open_file(tab, json.encode(contents)) }

// Opens the sample from a file in which someone has replaced some text by hand.
pub fn open_edited_sample(tab: BrowserTab, from: Str, to: Str) {
  text = json.encode(sample.bookshop(Moment.epoch()))
  expect text.contains(from)
  open_file(tab, text.replace(from, to))
}

// The browser's storage

pub const no_room = "That change wasn't made, since this browser has no room for it."

pub fn open_storing_nothing(address: Str) -> BrowserTab {
  tab = open_blank_tab()
  tab.set_storage_full(true)
  tab.visit(address)
  tab
}

// Where ledger.stet saves a release, for `store_file`.
pub fn release_key(release: Release) -> Text {
  "releases/{release.library_identity}.{Int(release.id)}"
}

// Takes the last character off the saved library, and returns what's left.
pub fn damage(tab: BrowserTab) -> Text {
  whole = tab.stored(:unsent, "library") else panic("a library is saved")
  shortened: Text = whole.first_bytes(whole.size - 1)
  tab.store(:unsent, "library", shortened)
  tab.reload()
  shortened
}

// Mends what `damage` left, and opens it in place of the library in a fresh download.
pub fn repair(tab: BrowserTab, text: Str) {
  taken = download(tab)
  open_file(tab, json.encode(taken).replace(json.encode(taken.library), "{text}}"))
}
