import test_tabs { css, open_tab }
import ../page_helpers { focus_on_fare, minimum_field, open_log, shade_and_tip, text_of }
import ../rules/sample_logs { log_of, small_rows }
import ../rules/samples { denver, lisbon, new_york }

with test_tabs

test "the map gives each fare's interval, and only to the fares in focus" {
  tab = open_tab("/")
  focus_on_fare(tab, "Denver", 25)
  tab.type("Price checks a day", "6")
  expect shade_and_tip(tab, ".plan-map", denver, 25)
    == ("4", "Denver, 25 days out: every 3 h 26 min, which takes 6 checks a day")
  expect tab.count(css(".plan-map .fare-grid [data-shade='0']")) == 599
  expect tab.is_visible("Shared among the 1 fare in focus.")
}

test "the map shows a minimum on a quiet route, and more than it on a busy one" {
  tab = open_tab("/")
  tab.type(minimum_field, "4 hours")
  expect shade_and_tip(tab, ".plan-map", lisbon, 0).1
    == "Lisbon, 0 days out: every 4 h, which takes 5 checks a day"
  expect shade_and_tip(tab, ".plan-map", new_york, 0).1
    == "New York, 0 days out: every 1 h 51 min, which takes 12 checks a day"
}

test "the map shows the minimum for a log's fare with no rise nearby" {
  tab = open_tab("/")
  tab.type(minimum_field, "8 hours")
  open_log(tab, log_of(small_rows))
  tab.click("JFK-LAX")
  expect shade_and_tip(tab, ".plan-map", 1, 2).1
    == "JFK-LAX, 2 days out: every 8 h, which takes 2 checks a day"
}

test "a fare has the shade that the key gives its interval" {
  tab = open_tab("/")
  focus_on_fare(tab, "New York", 0)
  for (budget, wait, label) in [
    (4, "4 h 48 min", "6 h or less"),
    (5, "4 h", "4 h or less"),
    (10, "2 h 11 min", "4 h or less"),
    (11, "2 h", "2 h or less"),
  ] {
    tab.type("Price checks a day", "{budget}")
    (some(shade), tip) = shade_and_tip(tab, ".plan-map", new_york, 0) else panic("no shade")
    expect tip == "New York, 0 days out: every {wait}, which takes {budget} checks a day"
    expect text_of(tab, ".plan-map .shade-key span:has([data-shade='{shade}'])") == label
  }
}
