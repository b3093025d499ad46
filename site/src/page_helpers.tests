// The steps and readings that page tests share.
import test_tabs { BrowserTab, becomes_true, css }

// Returns as soon as the file has been chosen, which is before the page has read it.
pub fn choose_file(tab: BrowserTab, name: Str, contents: [u8]) {
  tab.add_file(name, "text/csv", contents)
  tab.type(css("input[type=file]"), name)
}

pub fn open_log(tab: BrowserTab, contents: [u8], name: Str = "log.csv") {
  choose_file(tab, name, contents)
  expect becomes_true(10s, () => tab.count(css(".reading")) == 0)
}

pub fn text_of(tab: BrowserTab, selector: Str) -> Text { tab.texts(css(selector)).join("") }

// The surprises that the plan avoids, those that an even spread does, and the checks used.
pub fn plan_figures(tab: BrowserTab) -> List<Text> { tab.texts(css(".budget-row .figure")) }

// Downloads the schedule, and gives all of the file's lines.
pub fn download(tab: BrowserTab) -> List<Text> {
  tab.click("Download CSV")
  file = tab.downloads().last() else panic("nothing was downloaded")
  file.text().lines().map(line => copy line)
}

// The download's lines below its header.
pub fn schedule_lines(tab: BrowserTab) -> List<Text> { download(tab)[1..] }
