// The library's three editors, for tests that try the same thing in each.
import test_tabs { BrowserTab, open_tab }
import ./gestures { click_each }

pub table Editor | section: Str   | field: Str {
  requirement    | "Requirements" | "Title"
  case           | "Cases"        | "Title"
  group          | "Shared steps" | "Name"
}

// Opens the first of its kind in a new tab, and types a title for it.
pub fn Editor.open(self, title: Str) -> BrowserTab {
  tab = open_tab("/run")
  tab.click(@section)
  match self {
    :requirement => click_each(tab, ["More for R-1", "Edit"])
    :case => click_each(tab, ["Sign in and be greeted TC-1", "Edit"])
    :group => tab.click("Edit Sign in")
  }

  tab.type(@field, title)
  tab
}

// The same, for a new one that's ready to save.
pub fn Editor.open_new(self, title: Str) -> BrowserTab {
  tab = open_tab("/run")
  tab.click(@section)
  tab.click("New {@name}")
  tab.type(@field, title)
  if self != :requirement { tab.type("Step 1", "Look") }
  tab
}

// Opens a new tab, in which a click on Delete will delete the first of its kind.
pub fn Editor.offer_deletion(self) -> BrowserTab {
  (address, button) = match self {
    :requirement => ("/", "More for R-1")
    :case => ("/cases/1", "More")
    :group => ("/groups/1", "Delete group")
  }

  tab = open_tab(address)
  tab.click(button)
  tab
}
