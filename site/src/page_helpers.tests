// The steps and readings that page tests share.
import test_tabs { BrowserTab, becomes_true, css }

pub const minimum_field = "Refresh last-minute fares at least every"

// Returns as soon as the file has been chosen, which is before the page has read it.
pub fn choose_file(tab: BrowserTab, name: Str, contents: [u8]) {
  tab.add_file(name, "text/csv", contents)
  tab.type(css("input[type=file]"), name)
}

pub fn open_log(tab: BrowserTab, contents: [u8], name: Str = "log.csv") {
  choose_file(tab, name, contents)
  expect becomes_true(10s, () => tab.count(css(".reading")) == 0)
}

// Neither end of the slider can pass the other, so the one that's in the way is moved first.
pub fn focus_on_days(tab: BrowserTab, first: Int, last: Int) {
  var ends = [("Most days out", last), ("Fewest days out", first)]
  if last < whole_number(tab.value("Fewest days out")) { ends.reverse() }
  for (end, day) in ends { tab.type(end, "{day}") }
}

// The route is clicked, so this is for a page where none is picked yet.
pub fn focus_on_fare(tab: BrowserTab, route: Str, day: Int) {
  tab.click(route)
  focus_on_days(tab, day, day)
}

pub fn whole_number(text: Str) -> Int { text.replace(",", "").to_int() else panic("not a number") }

pub fn text_of(tab: BrowserTab, selector: Str) -> Text { tab.texts(css(selector)).join("") }

// The surprises that the plan avoids, those that an even spread does, and the checks used.
pub fn plan_figures(tab: BrowserTab) -> List<Text> { tab.texts(css(".budget-row .figure")) }

// Downloads the schedule, and gives all of the file's lines.
pub fn download(tab: BrowserTab) -> List<Text> {
  tab.click("Download CSV")
  file = tab.downloads().last() else panic("nothing was downloaded")
  file.text().lines().map(line => copy line)
}

// The download's lines below its header.
pub fn schedule_lines(tab: BrowserTab) -> List<Text> { download(tab)[1..] }

// The cell of ".stale-map" or ".plan-map" for one fare. Rows count from 0, as routes do.
pub fn map_cell(map: Str, row: Int, day: Int) -> Text {
  css("{map} .fare-grid i:nth-child({row * 60 + day + 1})")
}

// A cell's shade, which an unknown fare doesn't have, and its tip.
pub fn shade_and_tip(tab: BrowserTab, map: Str, row: Int, day: Int) -> (Text?, Text) {
  cell = map_cell(map, row, day)
  (tab.attribute(cell, "data-shade"), tab.attribute(cell, "data-tip") else panic("no tip"))
}

// Where a chart is drawn in its picture, whose y runs downward. The figures are written out, and
// not taken from chart.stet, so that a slip there shows.
pub data PlotArea { bottom: F64, height: F64 }

pub const returns_area = PlotArea { bottom: 264.0, height: 256.0 }
pub const curve_area = PlotArea { bottom: 136.0, height: 128.0 }

// The y at which an amount is drawn, on an axis from 0 to `top`.
pub fn PlotArea.y_of(self, amount: F64, top: F64) -> F64 { @bottom - @height * amount / top }

// How far up the plot a y is, from 0 to 1.
pub fn PlotArea.height_at(self, y: F64) -> F64 { (@bottom - y) / @height }

// The checks a day beside each row of the plan's map.
pub fn checks_by_route(tab: BrowserTab) -> List<Int> {
  tab.texts(css(".route-checks")).map(text => whole_number(text))
}
