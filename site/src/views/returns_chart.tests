import test_tabs { BrowserTab, css, open_tab }
import ../page_helpers {
  focus_on_days, focus_on_fare, minimum_field, open_log, plan_figures, returns_area,
}
import ../plain_plan
import ../rules/destinations { Destination }
import ../rules/invent { invent }
import ../rules/sample_logs { log_of, rows_for_routes, small_rows }

with test_tabs

test "the chart of returns passes through the plan and the even spread" {
  tab = open_tab("/")
  expect tab.texts(css(".returns .x-tick")).last() == "3,000"
  expect tab.texts(css(".returns .y-tick")).last() == "200"

  // A budget of 600 is a fifth of the way along the plot, which is 386 units wide.
  fares = plain_plan.spend(plain_plan.fares(invent(1), Destination.all, 0, 59), 600)
  planned = returns_area.y_of(fares.sum(it => it.avoided()), 200.0).round_to(1)
  evenly = returns_area.y_of(fares.sum(it => it.avoided_by(1)), 200.0).round_to(1)
  ceiling = returns_area.y_of(fares.sum(it => it.surprises), 200.0).round_to(1)
  expect tab.attribute(css(".returns .ceiling"), "d") == "M40 {ceiling}L426 {ceiling}"
  expect tab.attribute(css(".returns circle"), "cx") == "117.2"
  expect tab.attribute(css(".returns circle"), "cy") == "{planned}"
  expect (tab.attribute(css(".returns .best"), "d") else "").contains("L117.2 {planned}L")
  expect (tab.attribute(css(".returns .evenly"), "d") else "").contains("L117.2 {evenly}L")
}

test "a budget that's past the slider's end is spent, and the chart runs on to it" {
  tab = open_tab("/")
  tab.type("Price checks a day", "5,000")
  expect plan_figures(tab) == ["149.5", "140.7", "5,000"]
  expect tab.value("Budget slider") == "3000"
  expect tab.texts(css(".returns .x-tick")) == ["0", "1,000", "2,000", "3,000", "4,000", "5,000"]
}

test "a minimum moves the plan's line, and not the even spread's" {
  tab = open_tab("/")
  evenly = tab.attribute(css(".returns .evenly"), "d")
  expect tab.texts(css(".returns .curve-key .planned")) == ["Worst fares first"]
  tab.type(minimum_field, "1 hour")
  expect tab.texts(css(".returns .curve-key .planned")) == ["Minimum, then worst fares"]
  expect tab.attribute(css(".returns .evenly"), "d") == evenly

  // The line goes through the plan at 690 checks, where the 30 last-minute fares are just hourly.
  tab.type("Price checks a day", "690")
  fares = plain_plan.fares(invent(1), Destination.all, 0, 2)
  height = returns_area.y_of(fares.sum(it => it.avoided_by(23)), 200.0).round_to(1)
  expect tab.attribute(css(".returns circle"), "cy") == "{height}"
  expect (tab.attribute(css(".returns .best"), "d") else "").contains("L128.8 {height}L")
}

// How far up the plot the line for all surprises is, from 0 to 1.
fn ceiling_height(tab: BrowserTab) -> F64 {
  path = tab.attribute(css(".returns .ceiling"), "d") else panic("no line")
  y = path.cut_last(' ').1?.to_float() else panic("not a number")
  returns_area.height_at(y)
}

test "the chart of returns can be read for a quiet fare" {
  tab = open_tab("/")
  focus_on_fare(tab, "Seattle", 59)
  tab.type("Price checks a day", "1")
  expect ceiling_height(tab) > 0.5
  expect tab.texts(css(".returns .y-tick")) == ["0", "0.002", "0.004", "0.006", "0.008"]
  expect tab.texts(css(".returns .x-tick")) == ["0", "5", "10", "15", "20", "25"]
}

// These run from one rise in four weeks to hundreds a day. Washington's 21 to 40 days out have
// exactly one surprise a day, which comes to a hair more when it's added up.
test "all the surprises are in the chart's upper half, at the height that its axis gives them" {
  set_time_limit(120s)
  searches = invent(1)
  tab = open_tab("/")
  for route in [Destination.new_york, :washington, :seattle, :lisbon] {
    tab.click(route.city)
    for (first, last) in [(0, 59), (21, 40), (40, 59), (50, 59), (57, 59), (57, 57)] {
      focus_on_days(tab, first, last)
      surprises = plain_plan.fares(searches, [route], first, last).sum(it => it.surprises)
      axis =
        tab.texts(css(".returns .y-tick")).map(label => label.to_float() else panic("not a number"))
      expect axis[0] == 0.0 and axis[1] > 0.0
      for i, mark in axis { expect mark.is_near(F64(i) * axis[1], 0.000001) }
      expect ceiling_height(tab).is_near(surprises / axis[axis.size - 1], 0.001)
      expect 0.5 < ceiling_height(tab) <= 1.0
    }

    tab.click(route.city)
  }
}

test "the finding is true when a minimum gives checks to fares with no rises" {
  tab = open_tab("/")
  open_log(tab, log_of(small_rows))
  tab.type(minimum_field, "8 hours")
  finding = css(".returns .finding")
  expect tab.texts(css(".budget-row .detail"))[2]
    == "of 600. No fare is checked more than hourly, or beyond the minimum without a rise nearby."
  expect tab.texts(finding) == ["Every fare here with rises is already refreshed hourly."]

  focus_on_days(tab, 2, 2)
  tab.click("JFK-LAX")
  expect plan_figures(tab) == ["0.0", "0.0", "2"]
  expect tab.texts(finding) == ["No rises were seen here, so there's nothing to avoid."]

  // Two fares have a rise, and each round has 148 more checks to make after theirs.
  quiet = rows_for_routes(49).map(row => row.replace("200,230", "200,200"))
  open_log(tab, log_of(quiet + small_rows[..1]))
  tab.type("Price checks a day", "2")
  expect tab.texts(finding)
    == ["The next checks would go to the minimum, for fares with no rise seen nearby."]
}
