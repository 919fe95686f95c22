// What a person does again and again in the page tests.
import json
import test_tabs { BrowserTab, css, open_blank_tab }
import ./rules/backup { Backup }
import ./rules/sample

pub fn click_each(tab: BrowserTab, labels: [Str]) {
  for label in labels { tab.click(label) }
}

pub fn open_storing_nothing(address: Str) -> BrowserTab {
  tab = open_blank_tab()
  tab.set_storage_full(true)
  tab.visit(address)
  tab
}

pub fn tick(tab: BrowserTab, number: Int) { tab.click(css("label.step:nth-child({number}) input")) }

pub fn pass_open_attempt(tab: BrowserTab) {
  tab.click(css("label.step:last-child input"))
  tab.click("Pass")
}

// The counts on the first screen: passed, to retest if there's a release, stale, failed and not
// run.
pub fn tally(tab: BrowserTab) -> List<Text> {
  tab.click("Requirements")
  tab.texts(css(".legend b"))
}

// Every instruction and expected result that's on the screen, in order.
pub fn shown_wording(tab: BrowserTab) -> List<Text> { tab.texts(css(".instruction, .expected")) }

pub fn open_newest_result(tab: BrowserTab) {
  tab.click("Results")
  tab.click(css("tbody tr:first-child a"))
}

pub fn open_file(tab: BrowserTab, contents: [u8]) {
  tab.click("Your data")
  tab.add_file("library.json", "application/json", contents)
  tab.type(css("input[type=file]"), "library.json")
}

// Opens the sample from a file in which someone has replaced some text by hand.
pub fn open_edited_sample(tab: BrowserTab, from: Str, to: Str) {
  text = json.encode(sample.bookshop(Moment.epoch()))
  expect text.contains(from)
  open_file(tab, text.replace(from, to))
  tab.click("Replace")
}

// Every field of the library and its results, as the browser has kept them.
pub fn kept(tab: BrowserTab) -> Backup {
  tab.reload()
  download(tab)
}

// The same, as this tab has them now.
pub fn download(tab: BrowserTab) -> Backup {
  click_each(tab, ["Your data", "Download", "Close"])
  file = tab.downloads().last() else panic("nothing was downloaded")
  Backup.read(file.text()) else panic("the download can't be opened")
}

pub fn tick_requirement(tab: BrowserTab, number: Int) {
  tab.click(css(".ticks label:nth-child({number}) input"))
}

// Everything is ticked, unless `only` lists the requirements that are.
pub fn start_release(tab: BrowserTab, name: Str, only: [Int]? = none) {
  click_each(tab, ["Releases", "Start a release"])
  tab.type("Name", name)
  if only is some(numbers) {
    tab.click("Untick all")
    for number in numbers { tick_requirement(tab, number) }
  }

  tab.click("Start")
}

pub fn rename_release(tab: BrowserTab, name: Str) {
  click_each(tab, ["Releases", "Edit"])
  tab.type("Name", name)
  tab.click("Save")
}

pub fn take_back(tab: BrowserTab) { click_each(tab, ["Releases", "Take back…", "Take back"]) }

pub fn add_requirement(tab: BrowserTab, title: Str = "Fast") {
  tab.click("New requirement")
  tab.type("Title", title)
  tab.click("Save")
}

// `covering` is a requirement that has no case yet.
pub fn write_case(tab: BrowserTab, title: Str, step: Str, covering: Str? = none) {
  if covering is some(code) {
    click_each(tab, ["Requirements", "Write a case for {code}"])
  } else {
    click_each(tab, ["Cases", "New case"])
  }

  tab.type("Title", title)
  tab.paste("Step 1", step)
  tab.click("Save")
}

// Takes the last character off the saved library, and returns what's left.
pub fn damage(tab: BrowserTab) -> Text {
  whole = tab.stored(:unsent, "library") else panic("a library is saved")
  shortened: Text = whole.first_bytes(whole.size - 1)
  tab.store(:unsent, "library", shortened)
  tab.reload()
  shortened
}

// Mends what `damage` left, and opens it in place of the library in a fresh download.
pub fn repair(tab: BrowserTab, text: Str) {
  taken = download(tab)
  open_file(tab, json.encode(taken).replace(json.encode(taken.library), "{text}}"))
  tab.click("Replace")
}

pub fn go_to_run(tab: BrowserTab) { tab.click(css("nav a[href='/run']")) }

// Runs and passes all of a case's variations.
pub fn pass_case(tab: BrowserTab, id: Int) {
  tab.visit("/cases/{id}")
  count = tab.count(css("[role=tab]"))
  tab.click(css("header button.primary"))
  for _ in 0..count { pass_open_attempt(tab) }
}

pub fn sign_off(tab: BrowserTab, signer: Str, comment: Str) {
  click_each(tab, ["Releases", "Sign off…"])
  tab.type("Your name", signer)
  tab.type("Comment", comment)
  tab.click("Sign off")
}
