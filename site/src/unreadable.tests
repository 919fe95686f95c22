import test_tabs { BrowserTab, css, open_tab, wait }
import ./gestures { click_each, kept }

with test_tabs

// Takes the last character off the saved library, and returns what's left.
fn damage(tab: BrowserTab) -> Text {
  whole = tab.stored(:unsent, "library") else panic("a library is saved")
  shortened: Text = whole.first_bytes(whole.size - 1)
  tab.store(:unsent, "library", shortened)
  tab.reload()
  shortened
}

// What each warning gives as its download.
fn offered(tab: BrowserTab) -> List<Text> {
  List.filled_by(tab.count(css(".unreadable")), at => {
    tab.click(css(".unreadable:nth-child({at + 1}) button", text: "Download the text"))
    tab.downloads().last()?.text() else panic("nothing was downloaded")
  })
}

fn load_sample(tab: BrowserTab) { click_each(tab, ["Your data", "Load the sample", "Replace"]) }

test "a library that can't be read can be downloaded until its user agrees to discard it" {
  set_time_limit(120s)
  tab = open_tab("/")
  text = damage(tab)
  expect offered(tab) == [text]
  tab.visit("/cases/new")
  tab.type("Title", "Look around")
  tab.type("Step 1", "Look")
  tab.click("Save")
  expect kept(tab).library.cases.size == 1 and offered(tab) == [text]
  load_sample(tab)
  before = kept(tab)
  expect offered(tab) == [text]
  click_each(tab, ["Discard it…", "Cancel"])
  expect offered(tab) == [text]
  click_each(tab, ["Discard it…", "Discard"])
  expect tab.count(css("main > [role=alert]")) == 0
  expect kept(tab) == before and before.library.cases.size == 8 and before.runs.size == 13
  expect tab.count(css("main > [role=alert]")) == 0
}

test "it outlasts replacing everything before any edit" {
  tab = open_tab("/")
  text = damage(tab)
  load_sample(tab)
  expect offered(tab) == [text]
  expect kept(tab).library.cases.size == 8 and offered(tab) == [text]
}

fn add_requirement(tab: BrowserTab) {
  tab.click("New requirement")
  tab.type("Title", "Fast")
  tab.click("Save")
}

type Happening = an_edit | replacement | refused_saves | damage_before_edit | damage_before_undo

test "after any two happenings, each tab offers every text that wasn't discarded" {
  set_time_limit(300s)
  (tab, other) = (open_tab("/"), open_tab("/"))

  // The storage library leaves its own copy under this key, as it did in earlier versions.
  var expected: List<Text> = [" An “older” one\r\n", `{"cases":`]
  tab.store(:unsent, "library.unread", expected[0])
  tab.store(:unsent, "library", expected[1])
  for turn in 0..2 {
    // The first is empty.
    another = "?".repeat(turn)
    wait(1s)
    match Happening.all[each(0..5)] {
      :an_edit => add_requirement(other)
      :replacement => click_each(tab, ["Your data", "Start empty", "Replace"])
      :refused_saves => {
        tab.set_storage_full(true)
        click_each(tab, ["Your data", "Load the sample", "Replace", "Close"])
        add_requirement(tab)
        tab.set_storage_full(false)
        tab.reload()
      }
      :damage_before_edit => {
        add_requirement(tab)
        tab.store(:unsent, "library", another, is_heard: false)
        expected.push(another)
        add_requirement(tab)
      }
      :damage_before_undo => {
        add_requirement(tab)
        tab.click(css("article:last-child [aria-label^=More]"))
        tab.click("Delete")
        tab.store(:unsent, "library", another, is_heard: false)
        expected.push(another)
        tab.click("Undo")
      }
    }

    wait(1s)
    expect offered(tab).sorted() == expected.sorted()
  }

  discarded = offered(other)[0]
  click_each(other, [css(".unreadable:first-child button", text: "Discard it…"), "Discard"])
  expected.retain(text => text != discarded)
  wait(1s)
  other.reload()
  for each_tab in [tab, other] { expect offered(each_tab).sorted() == expected.sorted() }
}
