import test_tabs { BrowserTab, css, open_tab }
import ./gestures { click_each, kept }

with test_tabs

// Takes the last character off the saved library, and returns what's left.
fn damage(tab: BrowserTab) -> Text {
  whole = tab.stored(:unsent, "library") else panic("a library is saved")
  shortened: Text = whole.first_bytes(whole.size - 1)
  tab.store(:unsent, "library", shortened)
  tab.reload()
  shortened
}

// What each warning gives as its download.
fn offered(tab: BrowserTab) -> List<Text> {
  List.filled_by(tab.count(css(".unreadable")), at => {
    tab.click(css(".unreadable:nth-child({at + 1}) button", text: "Download the text"))
    tab.downloads().last()?.text() else panic("nothing was downloaded")
  })
}

fn load_sample(tab: BrowserTab) { click_each(tab, ["Your data", "Load the sample", "Replace"]) }

test "a library that can't be read can be downloaded until its user agrees to discard it" {
  set_time_limit(120s)
  tab = open_tab("/")
  text = damage(tab)
  expect offered(tab) == [text]
  tab.visit("/cases/new")
  tab.type("Title", "Look around")
  tab.type("Step 1", "Look")
  tab.click("Save")
  expect kept(tab).library.cases.size == 1 and offered(tab) == [text]
  load_sample(tab)
  before = kept(tab)
  expect offered(tab) == [text]
  click_each(tab, ["Discard it…", "Cancel"])
  expect offered(tab) == [text]
  click_each(tab, ["Discard it…", "Discard"])
  expect tab.count(css("main > [role=alert]")) == 0
  expect kept(tab) == before and before.library.cases.size == 8 and before.runs.size == 13
  expect tab.count(css("main > [role=alert]")) == 0
}

test "it outlasts replacing everything before any edit" {
  tab = open_tab("/")
  text = damage(tab)
  load_sample(tab)
  expect offered(tab) == [text]
  expect kept(tab).library.cases.size == 8 and offered(tab) == [text]
}
