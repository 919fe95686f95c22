import test_tabs { css, open_tab, wait }
import ../editors { Editor }
import ../gestures { kept, load_sample }

with test_tabs

test "whatever another tab does, each editor says so, and can still save what was typed" {
  set_time_limit(120s)
  editor = Editor.all[each(0..3)]
  tab = editor.open("Mine")
  is_deleted = each(false, true)
  if is_deleted {
    editor.offer_deletion().click("Delete")
  } else {
    editor.open("Theirs").click("Save")
  }

  wait(1s)
  warning = if is_deleted {
    "Saving will add it as a new one."
  } else {
    "Saving will replace that change."
  }

  expect tab.has_text(css("main"), warning)
  tab.click("Save")
  expect tab.count(css("h1, h2", text: "Mine")) == 1
}

test "each editor asks before Back or a reload loses what was typed" {
  set_time_limit(120s)
  editor = Editor.all[each(0..3)]
  tab = editor.open("Mine")
  tab.back()
  tab.click("Keep editing")
  expect tab.value(editor.field) == "Mine"
  tab.reload()
  expect tab.browser_messages() == ["Leave site?"]
}

// In these two, the new library is just like the old, so that only its identity tells them apart.
test "an editor that was opened in one library can only add to the next" {
  set_time_limit(120s)
  tab = Editor.all[each(0..3)].open("Mine")
  other = open_tab("/")
  load_sample(other)
  wait(1s)
  was = kept(other).library
  tab.click("Save")
  expect tab.count(css("h1, h2", text: "Mine")) == 1
  now = kept(tab).library
  expect was.requirements.all((id, requirement) => now.requirements.get(id) == requirement)
  expect was.groups.all((id, group) => now.groups.get(id) == group)
  expect was.cases.all((id, case) => now.cases.get(id) == case)
}

test "a deletion that was asked about in one library isn't made in the next" {
  tab = open_tab("/groups/1")
  tab.click("Delete group")
  other = open_tab("/")
  load_sample(other)
  wait(1s)
  was = kept(other).library
  tab.click("Delete")
  expect kept(tab).library == was
}
