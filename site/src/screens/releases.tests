import test_tabs { BrowserTab, css, open_tab, wait }
import ../gestures {
  add_requirement, click_each, damage, kept, open_file, rename_release, start_release,
  tick_requirement,
}

with test_tabs

fn names(tab: BrowserTab) -> List<Text> { tab.texts(css(".release h2")) }

fn ticked(tab: BrowserTab) -> List<Text> {
  tab.click("Releases")
  tab.texts(css(".ticked"))
}

test "releases are listed newest first, in every tab, and only the newest can be changed" {
  (tab, other) = (open_tab("/releases"), open_tab("/releases"))
  expect tab.has_text(css("main"), "There are no releases yet.")
  start_release(tab, " 2.0 ", only: [3])
  tab.click("Start a release")
  expect tab.count(css(".ticks :checked")) == 6
  tab.click("Cancel")
  start_release(tab, "1.9")
  rename_release(tab, "2.1")
  wait(1s)
  tab.reload()
  for each_tab in [tab, other] {
    expect names(each_tab) == ["2.1", "2.0"]
    expect each_tab.count(css(".release:last-child button")) == 0
  }
}

test "a name that's blank or taken is refused" {
  tab = open_tab("/")
  start_release(tab, "2.0")
  (name, message) =
    each((" 2.0 ", "Another release has that name."), (" ", "Give the release a name."))
  start_release(tab, name)
  expect tab.is_visible(message)
  tab.click("Cancel")
  expect names(tab) == ["2.0"]
}

test "a requirement that's added later is ticked, even in place of a library that can't be read" {
  tab = open_tab("/")
  start_release(tab, "2.0", only: [3])
  is_lost = each(false, true)
  if is_lost { _ = damage(tab) }
  tab.click("Requirements")
  add_requirement(tab)
  expect ticked(tab) == [
    if is_lost { "Every requirement is ticked to retest." } else { "Ticked to retest: R-3, R-7." },
  ]
}

test "a change is refused once another tab has started a newer release" {
  tab = open_tab("/")
  start_release(tab, "2.0")
  tab.click("Edit")
  tab.type("Name", "2.0 beta")
  start_release(open_tab("/"), "2.1")
  wait(1s)
  tab.click("Save")
  expect tab.is_visible("This is no longer the current release, so nothing was saved.")
  expect kept(tab).releases.map(it => it.name) == ["2.1", "2.0"]
}

test "an editor says when another tab has changed its release" {
  tab = open_tab("/")
  start_release(tab, "2.0")
  tab.click("Edit")
  rename_release(open_tab("/"), "2.0 beta")
  wait(1s)
  tab.click("Open the newer version")
  expect tab.value("Name") == "2.0 beta"
}

test "ticks don't follow a release that's being edited into the library that replaces its own" {
  tab = open_tab("/")
  start_release(tab, "2.0", only: [3])
  tab.click("Edit")
  click_each(open_tab("/"), ["Your data", "Load the sample", "Replace"])
  wait(1s)
  expect tab.has_text(css("dialog"), "Saving will add it as a new one.")
  tab.click("Save")
  expect kept(tab).releases.map(it => (it.name, it.unticked.size)) == [("2.0", 0)]
}

test "two tabs that start a release at once keep both, and agree on which is current" {
  (tab, other) = (open_tab("/releases"), open_tab("/releases"))
  for (each_tab, name) in [(tab, "2.0"), (other, "2.1")] {
    each_tab.click("Start a release")
    each_tab.type("Name", name)
  }

  for each_tab in [tab, other] { each_tab.click("Start") }
  wait(1s)
  expect names(tab) == ["2.1", "2.0"] and names(other) == names(tab)
}

test "releases go with a download, and with replacing everything" {
  tab = open_tab("/")
  start_release(tab, "2.0")
  start_release(tab, "2.1", only: [2])
  click_each(tab, ["Your data", "Download", "Load the sample", "Replace", "Releases"])
  expect names(tab) == []
  open_file(tab, tab.downloads()[0].body)
  tab.click("Replace")
  tab.reload()
  expect ticked(tab) == ["Ticked to retest: R-2."] and names(tab) == ["2.1", "2.0"]
}
