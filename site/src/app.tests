import test_tabs { open_tab }

with test_tabs

test "an unknown address leads back to the start" {
  tab = open_tab("/nowhere")
  tab.click("Go to the requirements")
  expect tab.address() == "/"
}
