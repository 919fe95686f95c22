import test_tabs { BrowserTab, css, open_tab, wait }
import ../gestures {
  add_requirement, click_each, download, kept, load_sample, open_storing_nothing, sign_off,
  start_release,
}

with test_tabs

table Editor  | section: Str   | field: Str {
  requirement | "Requirements" | "Title"
  case        | "Cases"        | "Title"
  group       | "Shared steps" | "Name"
}

// Opens the first of its kind in a new tab, and types a title for it.
fn Editor.open(self, title: Str) -> BrowserTab {
  tab = open_tab("/run")
  tab.click(@section)
  match self {
    :requirement => click_each(tab, ["More for R-1", "Edit"])
    :case => click_each(tab, ["Sign in and be greeted TC-1", "Edit"])
    :group => tab.click("Edit Sign in")
  }

  tab.type(@field, title)
  tab
}

// The same, for a new one that's ready to save.
fn Editor.open_new(self, title: Str) -> BrowserTab {
  tab = open_tab("/run")
  tab.click(@section)
  tab.click("New {@name}")
  tab.type(@field, title)
  if self != :requirement { tab.type("Step 1", "Look") }
  tab
}

// Opens a new tab, in which a click on Delete will delete the first of its kind.
fn Editor.offer_deletion(self) -> BrowserTab {
  (address, button) = match self {
    :requirement => ("/", "More for R-1")
    :case => ("/cases/1", "More")
    :group => ("/groups/1", "Delete group")
  }

  tab = open_tab(address)
  tab.click(button)
  tab
}

test "whatever another tab does, each editor says so, and can still save what was typed" {
  set_time_limit(120s)
  editor = Editor.all[each(0..3)]
  tab = editor.open("Mine")
  is_deleted = each(false, true)
  if is_deleted {
    editor.offer_deletion().click("Delete")
  } else {
    editor.open("Theirs").click("Save")
  }

  wait(1s)
  warning = if is_deleted {
    "Saving will add it as a new one."
  } else {
    "Saving will replace that change."
  }

  expect tab.has_text(css("main"), warning)
  tab.click("Save")
  expect tab.count(css("h1, h2", text: "Mine")) == 1
}

test "each editor asks before Back or a reload loses what was typed" {
  set_time_limit(120s)
  editor = Editor.all[each(0..3)]
  tab = editor.open("Mine")
  tab.back()
  tab.click("Keep editing")
  expect tab.value(editor.field) == "Mine"
  tab.reload()
  expect tab.browser_messages() == ["Leave site?"]
}

// In these two, the new library is just like the old, so that only its identity tells them apart.
test "an editor that was opened in one library can only add to the next" {
  set_time_limit(120s)
  tab = Editor.all[each(0..3)].open("Mine")
  other = open_tab("/")
  load_sample(other)
  wait(1s)
  was = kept(other).library
  tab.click("Save")
  expect tab.count(css("h1, h2", text: "Mine")) == 1
  now = kept(tab).library
  expect was.requirements.all((id, requirement) => now.requirements.get(id) == requirement)
  expect was.groups.all((id, group) => now.groups.get(id) == group)
  expect was.cases.all((id, case) => now.cases.get(id) == case)
}

test "a deletion that was asked about in one library isn't made in the next" {
  tab = open_tab("/groups/1")
  tab.click("Delete group")
  other = open_tab("/")
  load_sample(other)
  wait(1s)
  was = kept(other).library
  tab.click("Delete")
  expect kept(tab).library == was
}

table Change | button: Str {
  addition   | "Save"
  rewrite    | "Save"
  deletion   | "Delete"
  undo       | "Undo"
}

// Opens a new tab, in which a click on the change's button will make it.
fn Change.prepare(self, editor: Editor) -> BrowserTab {
  match self {
    :addition => editor.open_new("Mine")
    :rewrite => editor.open("Mine")
    :deletion => editor.offer_deletion()
    :undo => {
      tab = editor.offer_deletion()
      tab.click("Delete")
      tab
    }
  }
}

test "whatever change the browser has no room for, its tab goes on showing what's saved" {
  set_time_limit(300s)
  other = open_tab("/")
  (editor, change) = (Editor.all[each(0..3)], Change.all[each(0..4)])
  tab = change.prepare(editor)
  before = download(other)
  tab.set_storage_full(true)
  tab.click(change.button)
  tab.set_storage_full(false)
  expect tab.has_text(css("body"), "no room for it.")
  if change.button == "Save" { expect tab.value(editor.field) == "Mine" }
  if tab.count(css("dialog[open]")) > 0 { tab.click("Cancel") }
  expect download(tab) == before
  add_requirement(other)
  wait(1s)
  expect download(tab) == kept(other)
}

test "a tab that could store nothing edits by itself, but only until another tab saves a library" {
  set_time_limit(120s)
  tab = open_storing_nothing("/")
  for _ in 0..2 { add_requirement(tab) }
  start_release(tab, "2.0")
  tab.set_storage_full(false)
  other = open_tab("/")
  before = kept(other).library
  if each(true, false) {
    tab.click("Requirements")
    add_requirement(tab)
  } else {
    sign_off(tab, "Priya", "Ship it")
  }

  expect tab.has_text(css("body"), "Another tab has saved a library")
  tab.click("Cancel")
  own = download(tab)
  expect own.library.requirements.size == 8 and own.reports.is_empty()
  expect kept(other).library == before
}

test "a double click on a Save that's refused gives the reason once" {
  tab = Editor.group.open("Mine")
  tab.set_storage_full(true)
  tab.double_click("Save")
  expect tab.count(css("[data-kind=error]")) == 1
}
