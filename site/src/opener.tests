import test_tabs { BrowserTab, becomes_true, css, open_tab, wait }
import ./page_helpers {
  choose_file, focus_on_days, open_log, plan_figures, schedule_lines, text_of,
}
import ./plain
import ./rules/invent { invent }
import ./rules/sample_logs {
  date_after, header, left_out_rows, log_of, rows_for, rows_for_routes, small_rows,
}

with test_tabs

fn expect_small_log(tab: BrowserTab) {
  expect text_of(tab, ".focus-bar p") == "All routes, any day"
  expect tab.texts(css(".route")) == ["ATL-ORD", "JFK-LAX"]
  expect tab.texts(css(".summary .figure")) == ["25.0%", "25.0%", "50.0%", "2"]
  expect tab.texts(css(".summary .detail")) == [
    "1 checkout, up $30 on average",
    "1 checkout, down $10 on average",
    "2 of 4 checkouts",
    "of 6 searches never reached checkout",
  ]
  expect plan_figures(tab) == ["0.2", "0.2", "3"]
  expect tab.texts(css(".budget-row .detail"))[0]
    == "of about 0.4 a day, or 55.4%. That leaves out 117 fares with no checkouts nearby."
  expect schedule_lines(tab) == ["JFK-LAX,0,0,480,2,0.155,480 960", "JFK-LAX,1,1,720,1,0.075,720"]
}

fn with_budget(budget: Str) -> BrowserTab {
  tab = open_tab("/")
  tab.type("Price checks a day", budget)
  tab
}

test "opening a log clears the focus and keeps the budget" {
  tab = with_budget("3")
  tab.click("Seattle")
  focus_on_days(tab, 5, 59)
  open_log(tab, log_of(small_rows), name: "small.csv")
  expect (tab.value("Price checks a day"), tab.value("Fewest days out")) == ("3", "0")
  expect text_of(tab, ".open-file b") == "small.csv"
  expect text_of(tab, ".counts")
    == "6 rows used, 0 out of range and 0 unreadable. Figures “a day” are over 2 dates."
  expect tab.count(css(".unreadable")) == 0
  expect_small_log(tab)
}

test "rows that are left out are counted and listed, and change nothing else" {
  tab = with_budget("3")
  open_log(tab, log_of(small_rows + [""] + left_out_rows))
  expect text_of(tab, ".counts")
    == "6 rows used, 2 out of range and 5 unreadable. Figures “a day” are over 2 dates."
  expect tab.texts(css(".unreadable li")) == [
    "Line 11: search_date is “2027-02-30”, but has to be a real date, written as 2027-01-08.",
    "Line 12: final_price less bags, seats and exchange isn't above zero.",
    "Line 13: it's booked, but has no final_price.",
    "Line 14: quoted is “200.005”, but has to be dollars up to 100000, as 219 or 219.50.",
    "Line 15: it has 6 values, and the header has 10.",
  ]
  expect_small_log(tab)
}

test "a file that's refused leaves the searches and the focus as they were" {
  tab = open_tab("/")
  open_log(tab, log_of(small_rows), name: "small.csv")
  tab.click("JFK-LAX")
  before = text_of(tab, "main")
  slashes = log_of(small_rows).replace("2027-01-04", "1/4/2027").replace("2027-01-07", "1/7/2027")
  for (contents, reason) in [
    (
      concat([log_of(small_rows).replace("bags", "luggage")]),
      "Its header is missing the column bags.",
    ),
    (concat([log_of(rows_for_routes(51))]), "Its used rows have 51 routes, and the most is 50."),
    (concat([log_of(small_rows), [0xe9]]), "It couldn't be read as UTF-8 text."),
    (concat([log_of(small_rows), "\""]), "Its quoting is broken on line 8: a quote isn't closed."),
    (concat([slashes]), "None of its rows can be used."),
  ] {
    open_log(tab, contents, name: "bad.csv")
    expect text_of(tab, ".refusal [role=alert]") == "bad.csv wasn't opened. {reason}"
    expect text_of(tab, ".open-file b") == "small.csv"
    expect text_of(tab, ".focus-bar p") == "JFK-LAX, any day"
    expect text_of(tab, "main") == before
  }

  expect text_of(tab, ".refusal .counts") == "0 rows used, 0 out of range and 6 unreadable."
  expect tab.texts(css(".refusal li b")) == List.filled_by(6, i => "Line {i + 2}:")

  open_log(tab, log_of(rows_for_routes(50)))
  expect (tab.count(css(".route")), tab.count(css(".refusal"))) == (50, 0)
  expect text_of(tab, ".focus-bar p") == "All routes, any day"
}

test "a log has no replay, and inventing searches closes it" {
  tab = open_tab("/")
  tab.click("Replay with this plan")
  expect tab.has_text(css("body"), "The replay avoided")
  open_log(tab, log_of(small_rows))
  expect tab.count(css(".replay button, .replay .count")) == 0
  expect tab.texts(css(".replay p")) == [
    "There's no replay, since a log doesn't say when each fare changed.",
    "The estimates assume that the logged fares had only the daily reload.",
  ]

  tab.click("JFK-LAX")
  tab.click("Invent new searches")
  expect tab.texts(css(".summary .figure")) == plain.headline_figures(invent(2))
  expect text_of(tab, ".focus-bar p") == "All routes, any day"
  expect tab.count(css(".open-file, .counts")) == 0
  expect not tab.has_text(css("body"), "The replay avoided")
  tab.click("Replay with this plan")
  expect tab.has_text(css("body"), "The replay avoided")
}

test "a log reads the same however it was saved" {
  var lines = List<Text>()
  for row in [header.upper_ascii()].list() + small_rows.reversed() {
    note = if lines.is_empty() { "note" } else { "\"late, again\"" }
    lines.push("{row.split(',').list().reversed().join(",")},{note}\r\n")
  }

  lines[2] = lines[2].replace("JFK-LAX", " jfk-lax ")
  tab = with_budget("3")
  open_log(tab, "\u{feff}{lines.join("")}")
  expect text_of(tab, ".counts")
    == "6 rows used, 0 out of range and 0 unreadable. Figures “a day” are over 2 dates."
  expect_small_log(tab)
}

test "identical rows are all used" {
  tab = with_budget("3")
  open_log(tab, log_of(small_rows.flat_map(row => List.filled(2, row))))
  expect text_of(tab, ".counts").starts_with("12 rows used,")
  expect tab.texts(css(".summary .figure")) == ["25.0%", "25.0%", "50.0%", "4"]
  expect schedule_lines(tab) == ["JFK-LAX,0,0,480,2,0.311,480 960", "JFK-LAX,1,1,720,1,0.150,720"]
}

test "a log's routes go by their codes everywhere, and nothing speaks of the invented ones" {
  tab = with_budget("1")
  untrue = ["Boston", "BOS", "New York", "four", "invented"]
  expect untrue.all(word => text_of(tab, "body").contains(word))
  open_log(tab, log_of(List<Text>.filled(100, "2027-01-04,SEA-LGA,0,900,200,230,,,,no")))

  // A pool still reaches four days to each side.
  page = text_of(tab, "body").replace("four days", "")
  expect not untrue.any(word => page.contains(word))
  expect tab.texts(css(".route, .route-name, .schedule td:first-child"))
    == List<Text>.filled(3, "SEA-LGA")
  expect tab.texts(css(".flight")) == ["SEA LGA"]
  expect tab.texts(css(".hot-spots button")) == ["SEA-LGA, 0–6 days out 100.0%"]
  expect tab.count(css(".fare-grid i[data-tip^='SEA-LGA, ']")) == 2 * 60
  expect tab.is_visible("Shared among the 60 fares in focus.")
}

test "with no log open, inventing searches keeps the focus and puts a refusal away" {
  tab = open_tab("/")
  tab.click("Seattle")
  open_log(tab, "")
  expect tab.count(css(".refusal")) == 1
  tab.click("Invent new searches")
  expect (text_of(tab, ".focus-bar p"), tab.count(css(".refusal"))) == ("Seattle, any day", 0)
}

test "whatever is asked for while a log is being read takes its place" {
  tab = open_tab("/")
  choose_file(tab, "first.csv", log_of(small_rows))
  expect text_of(tab, ".reading") == "Reading first.csv…"
  tab.click("Invent new searches")
  wait(1s)
  expect tab.count(css(".reading, .open-file")) == 0
  expect tab.texts(css(".summary .figure")) == plain.headline_figures(invent(2))

  choose_file(tab, "second.csv", log_of(small_rows))
  open_log(tab, "", name: "third.csv")
  wait(1s)
  expect text_of(tab, ".refusal b") == "third.csv wasn't opened."
  expect tab.count(css(".open-file")) == 0
}

test "a drag that's under way when a log opens doesn't bring the old days back" {
  tab = open_tab("/")
  focus_on_days(tab, 5, 59)
  choose_file(tab, "log.csv", log_of(small_rows))
  tab.finger_down(css(".brush"), 100.0, 20.0)
  expect tab.count(css(".reading")) == 1
  wait(1s)
  tab.cancel_touch()
  expect (text_of(tab, ".open-file b"), text_of(tab, ".focus-bar p"))
    == ("log.csv", "All routes, any day")
}

test "a file of 50 MB opens, and one byte more is refused" {
  set_time_limit(180s)
  tab = open_tab("/")
  small = log_of(small_rows)
  padded = small + " ".repeat(50_000_000 - small.size)
  open_log(tab, padded + " ", name: "over.csv")
  expect text_of(tab, ".refusal") == "over.csv wasn't opened. It's over 50 MB."
  open_log(tab, padded)
  expect text_of(tab, ".counts").starts_with("6 rows used,")
}

// Line 3 ends as given, and the two rows after it rose.
fn log_with_notes(ending: Str) -> Text {
  """
    {header},agent,note
    2027-01-04,JFK-LAX,0,60,200,200,,,,no,web,ok
    2027-01-04,JFK-LAX,0,60,200,200,,,,no,{ending}
    2027-01-04,JFK-LAX,0,900,200,230,,,,no,web,ok
    2027-01-04,JFK-LAX,0,900,200,230,,,,no,web,"ok"
    """
}

test "broken quoting refuses a file, even after a stray CR" {
  tab = open_tab("/")
  for (note, line) in [("\"cut short", 5), ("24\" bag", 3)] {
    open_log(tab, log_with_notes("web,{note}"))
    reason = text_of(tab, ".refusal")
    expect reason.starts_with("log.csv wasn't opened. Its quoting is broken on line {line}: ")

    open_log(tab, log_with_notes("web\r,{note}"))
    expect text_of(tab, ".refusal") == reason
    expect tab.texts(css(".summary .figure")) == plain.headline_figures(invent(1))
  }
}

test "a row with a stray CR and sound quoting is one unreadable row" {
  tab = open_tab("/")
  open_log(tab, log_with_notes(each("web\r,ok", "web\r,\"two\nlines\"")))
  expect text_of(tab, ".counts").starts_with("3 rows used, 0 out of range and 1 unreadable.")
  expect tab.texts(css(".unreadable li"))
    == ["Line 3: it has a carriage return that doesn't end the line."]
}
