import test_tabs { BrowserTab, css, open_tab }
import ../page_helpers {
  focus_on_days, minimum_field, open_log, plan_figures, schedule_lines, shade_and_tip,
}
import ../plain_plan
import ../rules/destinations { Destination }
import ../rules/invent { invent }
import ../rules/sample_logs { log_of, rows_for_routes, small_rows }

with test_tabs

fn expect_cost(tab: BrowserTab, amount: Str) {
  expect tab.texts(css(".cost")) == ["The minimum costs {amount} a day in surprises avoided."]
}

fn expect_no_cost(tab: BrowserTab) {
  expect tab.texts(css(".cost")) == ["The minimum costs nothing."]
}

test "the field starts on no minimum, and says which fares it's about" {
  tab = open_tab("/")
  expect tab.texts(css("#minimum option"))
    == ["No minimum", "12 hours", "8 hours", "6 hours", "4 hours", "2 hours", "1 hour"]
  expect tab.value(minimum_field) == "no_minimum"
  expect tab.is_visible("A last-minute fare is one in focus that's 0, 1 or 2 days out.")
  expect tab.texts(css("#minimum-outcome p")).is_empty()
}

test "a minimum changes the figures and the schedule, and can be taken back" {
  tab = open_tab("/")
  before = schedule_lines(tab)
  tab.type(minimum_field, "4 hours")
  expect plan_figures(tab) == ["111.3", "74.1", "600"]
  expect_cost(tab, "1.3")
  expect tab.has_text(css(".budget-row"), "of about 160.4 a day")
  expect tab.texts(css(".focus-bar a")) == ["600 checks a day would avoid 111.3 surprises"]
  expect schedule_lines(tab).size == 74

  tab.type(minimum_field, "No minimum")
  expect plan_figures(tab) == ["112.6", "74.1", "600"]
  expect tab.count(css(".cost")) == 0
  expect before.size == 73 and schedule_lines(tab) == before
}

test "a minimum that the plan already meets changes nothing" {
  tab = open_tab("/")
  before = schedule_lines(tab)
  tab.type(minimum_field, "12 hours")
  expect_no_cost(tab)
  expect schedule_lines(tab) == before
}

test "a small budget meets the minimum first" {
  tab = open_tab("/")
  tab.click("Seattle")
  tab.type("Price checks a day", "20")
  tab.type(minimum_field, "4 hours")
  expect plan_figures(tab)[0] == "1.0"
  expect_cost(tab, "0.2")
  expect schedule_lines(tab) == [
    "BOS-SEA,0,2,240,15,0.659,240 480 720 960 1200",
    "BOS-SEA,3,3,720,1,0.065,720",
    "BOS-SEA,6,8,720,3,0.200,720",
    "BOS-SEA,10,10,720,1,0.059,720",
  ]
}

test "a minimum changes nothing in a focus with no last-minute fares" {
  tab = open_tab("/")
  focus_on_days(tab, 3, 59)
  before = schedule_lines(tab)
  tab.type(minimum_field, "1 hour")
  expect plan_figures(tab)[0] == "78.8"
  expect_no_cost(tab)
  expect before.size == 84 and schedule_lines(tab) == before
}

test "another minimum puts the replay away, and new searches keep the minimum" {
  tab = open_tab("/")
  tab.type(minimum_field, "4 hours")
  tab.click("Replay with this plan")
  expect tab.has_text(css(".verdict"), "The estimate was 111.3.")
  tab.type(minimum_field, "2 hours")
  expect tab.texts(css(".replay .count"))[1] == "?"
  expect plan_figures(tab)[0] == "104.5"
  expect_cost(tab, "8.1")

  tab.type(minimum_field, "4 hours")
  tab.click("Invent new searches")
  expect tab.value(minimum_field) == "four_hours"
  expect plan_figures(tab)[0] == "116.8"
  expect_cost(tab, "1.0")
}

test "opening a log keeps the minimum, and its fare with no rise nearby gets it" {
  tab = open_tab("/")
  tab.type(minimum_field, "8 hours")
  open_log(tab, log_of(small_rows))
  tab.click("JFK-LAX")
  expect plan_figures(tab)[2] == "48"
  expect_no_cost(tab)

  tab.type("Price checks a day", "7")
  expect_cost(tab, "< 0.1")
  expect schedule_lines(tab)
    == ["JFK-LAX,0,0,360,3,0.178,360 720 1080", "JFK-LAX,1,2,480,4,0.104,480 960"]
}

test "fares with no checkouts nearby get the minimum, at a cost that's unknown" {
  tab = open_tab("/")
  open_log(tab, log_of(small_rows))
  tab.type(minimum_field, "8 hours")
  tab.click("ATL-ORD")
  expect plan_figures(tab) == ["unknown", "unknown", "6"]
  expect tab.texts(css(".cost"))
    == ["What the minimum costs is unknown, since nobody reached checkout here."]

  focus_on_days(tab, 3, 59)
  expect plan_figures(tab) == ["unknown", "unknown", "0"]
  expect_no_cost(tab)
}

test "a budget that can't cover the minimum is kept to, and the page says so" {
  tab = open_tab("/")
  tab.type(minimum_field, "1 hour")
  for (budget, wait) in [(600, "1 h 9 min"), (689, "1 h 3 min"), (29, "24 h"), (0, "24 h")] {
    tab.type("Price checks a day", "{budget}")
    expect plan_figures(tab)[2] == "{budget}"
    expect tab.texts(css(".shortfall")) == [
      "This budget can't meet the minimum, which takes 690 checks a day. It all goes to last-minute fares, and some wait {wait} between refreshes.",
    ]
  }

  tab.type("Price checks a day", "690")
  expect tab.count(css(".shortfall")) == 0
  expect tab.texts(css(".route-checks")) == List<Text>.filled(10, "69")
}

test "every minimum gives the plain planner's plan, and leaves the rest of the page alone" {
  set_time_limit(120s)
  routes: List<Destination> = [:new_york, :seattle, :lisbon]
  fares = plain_plan.fares(invent(1), routes, 1, 20)
  without_minimum = plain_plan.spend(fares, 64).sum(it => it.avoided())
  tab = open_tab("/")
  for route in routes { tab.click(route.city) }
  focus_on_days(tab, 1, 20)
  tab.type("Price checks a day", "64")
  searches_part = css(".summary, .stale-map, .curves, .receipt, .method, .focus-bar p")
  (about_searches, evenly) = (tab.texts(searches_part), plan_figures(tab)[1])
  for hours in [12, 8, 6, 4, 2, 1] {
    tab.type(minimum_field, hours.with_noun("hour", "hours"))
    planned = plain_plan.spend_with_minimum(fares, 64, hours)
    expect plan_figures(tab) == [planned.sum(it => it.avoided()).to_fixed(1), evenly, "64"]
    expect tab.texts(css(".route-checks")) == Destination.all.map(route => {
      "{planned.filter(it => it.route == route).sum(it => it.checks)}"
    })

    for fare in planned {
      expect shade_and_tip(tab, ".plan-map", Int(fare.route), fare.day).1
        .contains(if fare.checks == 0 { "only the daily" } else { "takes {fare.checks} check" })
    }

    cost = without_minimum - planned.sum(it => it.avoided())
    if cost == 0.0 {
      expect_no_cost(tab)
    } else {
      expect_cost(tab, if cost < 0.05 { "< 0.1" } else { cost.to_fixed(1) })
    }

    expect tab.texts(searches_part) == about_searches
  }
}

test "the field follows the budget in the Tab order, and takes the arrow keys" {
  tab = open_tab("/")
  tab.resize(1280, 800)
  expect tab.bounding_box(minimum_field).x > tab.bounding_box("Budget slider").x
  tab.focus("Budget slider")
  tab.press("tab")
  expect tab.is_focused(minimum_field)
  for _ in 0..4 { tab.press("down") }
  expect tab.value(minimum_field) == "four_hours"
  expect plan_figures(tab)[0] == "111.3"
}

test "the field and its longest note fit any screen" {
  set_time_limit(120s)
  tab = open_tab("/")
  tab.type(minimum_field, "1 hour")
  for width in [320, 390, 704, 705, 992, 993, 1280] {
    tab.resize(width, 800)
    expect not tab.overflows_horizontally(css("html, .budget-row, .minimum"))
    expect not tab.bounding_box(css(".minimum")).overlaps(tab.bounding_box(css(".budget")))
  }
}

test "a minimum that can't be met still costs nothing where no fare in focus has risen" {
  tab = open_tab("/")
  open_log(tab, log_of(small_rows))
  focus_on_days(tab, 2, 59)
  tab.type(minimum_field, "1 hour")
  tab.type("Price checks a day", "45")
  expect tab.texts(css(".shortfall")) == [
    "This budget can't meet the minimum, which takes 46 checks a day. It all goes to last-minute fares, and some wait 1 h 3 min between refreshes.",
  ]
  expect_no_cost(tab)
  expect plan_figures(tab) == ["0.0", "0.0", "45"]
  expect tab.texts(css(".budget-row .detail"))[..2] == [
    "No rises were seen here. That leaves out 115 fares with no checkouts nearby.",
    "avoided a day with the same budget, spread over 1 fare with checkouts nearby",
  ]

  [unknown, quiet] = schedule_lines(tab) else panic("not two lines")
  expect unknown.starts_with("ATL-ORD,2,2,60,23,,60 120 ")
  expect quiet.starts_with("JFK-LAX,2,2,63,22,0.000000,63 126 ")
}
