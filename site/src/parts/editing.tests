import test_tabs { BrowserTab, css, open_tab, wait }
import ../gestures { click_each, kept }
import ../rules/library { Library }

with test_tabs

table Editor  | section: Str   | field: Str {
  requirement | "Requirements" | "Title"
  case        | "Cases"        | "Title"
  group       | "Shared steps" | "Name"
}

// Opens the first of its kind in a new tab, and types a title for it.
fn Editor.open(self, title: Str) -> BrowserTab {
  tab = open_tab("/run")
  tab.click(@section)
  match self {
    :requirement => click_each(tab, ["More for R-1", "Edit"])
    :case => click_each(tab, ["Sign in and be greeted TC-1", "Edit"])
    :group => tab.click("Edit Sign in")
  }

  tab.type(@field, title)
  tab
}

fn Editor.delete_elsewhere(self) {
  match self {
    :requirement => click_each(open_tab("/"), ["More for R-1", "Delete"])
    :case => click_each(open_tab("/cases/1"), ["More", "Delete"])
    :group => click_each(open_tab("/groups/1"), ["Delete group", "Delete"])
  }
}

test "whatever another tab does, each editor says so, and can still save what was typed" {
  set_time_limit(120s)
  editor = Editor.all[each(0..3)]
  tab = editor.open("Mine")
  is_deleted = each(false, true)
  if is_deleted { editor.delete_elsewhere() } else { editor.open("Theirs").click("Save") }
  wait(1s)
  warning = if is_deleted {
    "Saving will add it as a new one."
  } else {
    "Saving will replace that change."
  }

  expect tab.has_text(css("main"), warning)
  tab.click("Save")
  expect tab.count(css("h1, h2", text: "Mine")) == 1
}

test "each editor asks before Back or a reload loses what was typed" {
  set_time_limit(120s)
  editor = Editor.all[each(0..3)]
  tab = editor.open("Mine")
  tab.back()
  tab.click("Keep editing")
  expect tab.value(editor.field) == "Mine"
  tab.reload()
  expect tab.browser_messages() == ["Leave site?"]
}

// The new library is just like the old, so that only its identity tells them apart.
fn replace_elsewhere() -> Library {
  other = open_tab("/")
  click_each(other, ["Your data", "Load the sample", "Replace"])
  wait(1s)
  kept(other).library
}

test "an editor that was opened in one library can only add to the next" {
  set_time_limit(120s)
  tab = Editor.all[each(0..3)].open("Mine")
  was = replace_elsewhere()
  tab.click("Save")
  expect tab.count(css("h1, h2", text: "Mine")) == 1
  now = kept(tab).library
  expect was.requirements.all((id, requirement) => now.requirements.get(id) == requirement)
  expect was.groups.all((id, group) => now.groups.get(id) == group)
  expect was.cases.all((id, case) => now.cases.get(id) == case)
}

test "a deletion that was asked about in one library isn't made in the next" {
  tab = open_tab("/groups/1")
  tab.click("Delete group")
  was = replace_elsewhere()
  tab.click("Delete")
  expect kept(tab).library == was
}
