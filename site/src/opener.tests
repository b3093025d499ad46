import test_tabs { BrowserTab, becomes_true, css, open_tab }
import ./plain
import ./rules/invent { invent }
import ./rules/sample_logs { header, left_out_rows, log_of, rows_for_routes, small_rows }

with test_tabs

fn choose(tab: BrowserTab, name: Str, contents: [u8]) {
  tab.add_file(name, "text/csv", contents)
  tab.type(css("input[type=file]"), name)
}

pub fn open_log(tab: BrowserTab, contents: [u8], name: Str = "log.csv") {
  choose(tab, name, contents)
  expect becomes_true(10s, () => tab.count(css(".reading")) == 0)
}

fn text_of(tab: BrowserTab, selector: Str) -> Text { tab.texts(css(selector)).join("") }

fn schedule_lines(tab: BrowserTab) -> List<Text> {
  tab.click("Download CSV")
  file = tab.downloads().last() else panic("nothing was downloaded")
  file.text().lines()[1..].map(line => copy line)
}

fn expect_small_log(tab: BrowserTab) {
  expect text_of(tab, ".focus-bar p") == "All routes, any day"
  expect tab.texts(css(".route")) == ["ATL-ORD", "JFK-LAX"]
  expect tab.texts(css(".summary .figure")) == ["25.0%", "25.0%", "50.0%", "2"]
  expect tab.texts(css(".summary .detail")) == [
    "1 checkout, up $30 on average",
    "1 checkout, down $10 on average",
    "2 of 4 checkouts",
    "of 6 searches never reached checkout",
  ]
  expect tab.texts(css(".budget-row .figure")) == ["0.2", "< 0.1", "3"]
  expect tab.texts(css(".budget-row .detail"))[0]
    == "of about 0.4 a day, or 55.4%. That leaves out 117 fares with no checkouts nearby."
  expect schedule_lines(tab) == ["JFK-LAX,0,0,480,2,0.155,480 960", "JFK-LAX,1,1,720,1,0.075,720"]
}

fn with_budget(budget: Str) -> BrowserTab {
  tab = open_tab("/")
  tab.type("Price checks a day", budget)
  tab
}

test "opening a log clears the focus and keeps the budget" {
  tab = with_budget("3")
  tab.click("Seattle")
  tab.type("Fewest days out", "5")
  open_log(tab, log_of(small_rows), name: "small.csv")
  expect (tab.value("Price checks a day"), tab.value("Fewest days out")) == ("3", "0")
  expect text_of(tab, ".open-file b") == "small.csv"
  expect text_of(tab, ".counts")
    == "6 rows used, 0 out of range and 0 unreadable. Figures “a day” are over 2 dates."
  expect tab.count(css(".unreadable")) == 0
  expect_small_log(tab)
}

test "rows that are left out are counted and listed, and change nothing else" {
  tab = with_budget("3")
  open_log(tab, log_of(small_rows + [""] + left_out_rows))
  expect text_of(tab, ".counts")
    == "6 rows used, 2 out of range and 5 unreadable. Figures “a day” are over 2 dates."
  expect tab.texts(css(".unreadable li")) == [
    "Line 11: search_date is “2027-02-30”, but has to be a real date, written as 2027-01-08.",
    "Line 12: final_price less bags, seats and exchange isn't above zero.",
    "Line 13: it's booked, but has no final_price.",
    "Line 14: quoted is “200.005”, but has to be dollars up to 100000, as 219 or 219.50.",
    "Line 15: it has 6 values, and the header has 10.",
  ]
  expect_small_log(tab)
}

test "a file that's refused leaves the searches and the focus as they were" {
  tab = open_tab("/")
  open_log(tab, log_of(small_rows), name: "small.csv")
  tab.click("JFK-LAX")
  before = text_of(tab, "main")
  slashes = log_of(small_rows).replace("2027-01-04", "1/4/2027").replace("2027-01-07", "1/7/2027")
  for (contents, reason) in [
    (
      concat([log_of(small_rows).replace("bags", "luggage")]),
      "Its header is missing the column bags.",
    ),
    (concat([log_of(rows_for_routes(51))]), "Its used rows have 51 routes, and the most is 50."),
    (concat([log_of(small_rows), [0xe9]]), "It couldn't be read as UTF-8 text."),
    (concat([log_of(small_rows), "\""]), "Its quoting is broken on line 8: a quote isn't closed."),
    (concat([slashes]), "None of its rows can be used."),
  ] {
    open_log(tab, contents, name: "bad.csv")
    expect text_of(tab, ".refusal [role=alert]") == "bad.csv wasn't opened. {reason}"
    expect text_of(tab, ".open-file b") == "small.csv"
    expect text_of(tab, ".focus-bar p") == "JFK-LAX, any day"
    expect text_of(tab, "main") == before
  }

  expect text_of(tab, ".refusal .counts") == "0 rows used, 0 out of range and 6 unreadable."
  expect tab.texts(css(".refusal li b")) == List.filled_by(6, i => "Line {i + 2}:")

  open_log(tab, log_of(rows_for_routes(50)))
  expect (tab.count(css(".route")), tab.count(css(".refusal"))) == (50, 0)
  expect text_of(tab, ".focus-bar p") == "All routes, any day"
}

test "a log has no replay, and inventing searches closes it" {
  tab = open_tab("/")
  tab.click("Replay with this plan")
  expect tab.has_text(css("body"), "The replay avoided")
  open_log(tab, log_of(small_rows))
  expect tab.count(css(".replay button, .replay .count")) == 0
  expect tab.texts(css(".replay p")) == [
    "There's no replay, since a log doesn't say when each fare changed.",
    "The estimates assume that the logged fares had only the daily reload.",
  ]

  tab.click("JFK-LAX")
  tab.click("Invent new searches")
  expect tab.texts(css(".summary .figure")) == plain.headline_figures(invent(2))
  expect text_of(tab, ".focus-bar p") == "All routes, any day"
  expect tab.count(css(".open-file, .counts")) == 0
  expect not tab.has_text(css("body"), "The replay avoided")
  tab.click("Replay with this plan")
  expect tab.has_text(css("body"), "The replay avoided")
}

test "the columns are on the page before a file is chosen" {
  tab = open_tab("/")
  expect tab.attribute("Which columns does a log need?", "href") == "#log-columns"
  expect tab.texts(css("#log-columns code")).join(",") == header
}
