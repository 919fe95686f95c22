// What a person does again and again in the page tests.
import test_tabs { BrowserTab, css }

pub fn tick(tab: BrowserTab, number: Int) { tab.click(css("label.step:nth-child({number}) input")) }

pub fn pass_open_attempt(tab: BrowserTab) {
  tab.click(css("label.step:last-child input"))
  tab.click("Pass")
}

// The counts on the first screen: passed, stale, failed and not run.
pub fn tally(tab: BrowserTab) -> List<Text> {
  tab.click("Requirements")
  tab.texts(css(".legend b"))
}

// Every instruction and expected result that's on the screen, in order.
pub fn shown_wording(tab: BrowserTab) -> List<Text> { tab.texts(css(".instruction, .expected")) }

pub fn open_newest_result(tab: BrowserTab) {
  tab.click("Results")
  tab.click(css("tbody tr:first-child a"))
}
