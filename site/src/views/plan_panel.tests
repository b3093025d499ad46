import test_tabs { BrowserTab, css, open_tab }
import ../page_helpers {
  focus_on_days, focus_on_fare, minimum_field, open_log, plan_figures, returns_area, shade_and_tip,
  whole_number,
}
import ../plain
import ../plain_plan
import ../rules/invent { invent }
import ../rules/destinations { Destination }
import ../rules/sample_logs { checkout_rows, log_of }
import ../rules/samples { denver }

with test_tabs

fn checks_by_route(tab: BrowserTab) -> List<Int> {
  tab.texts(css(".route-checks")).map(text => whole_number(text))
}

test "the plan is the one that a plain planner makes" {
  tab = open_tab("/")
  fares = plain_plan.spend(plain_plan.fares(invent(1), Destination.all, 0, 59), 600)
  (avoided, today) = (fares.sum(it => it.avoided()), fares.sum(it => it.surprises))
  expect plan_figures(tab)
    == [avoided.to_fixed(1), fares.sum(it => it.avoided_by(1)).to_fixed(1), "600"]
  expect tab.is_visible(
    "of about {today.to_fixed(1)} a day, or {(100.0 * avoided / today).to_fixed(1)}%"
  )
  expect checks_by_route(tab)
    == Destination.all.map(route => fares.filter(it => it.route == route).sum(it => it.checks))

  gain = plain_plan.spend(fares, 100).sum(it => it.avoided()) - avoided
  expect tab.is_visible("Another 100 checks would avoid {gain.to_fixed(1)} more a day.")
}

test "the map gives each fare's interval, and only to the fares in focus" {
  tab = open_tab("/")
  focus_on_fare(tab, "Denver", 25)
  tab.type("Price checks a day", "6")
  expect shade_and_tip(tab, ".plan-map", denver, 25)
    == ("4", "Denver, 25 days out: every 3 h 26 min, which takes 6 checks a day")
  expect tab.count(css(".plan-map .fare-grid [data-shade='0']")) == 599
  expect tab.is_visible("Shared among the 1 fare in focus.")
}

test "a budget that's more than is useful isn't all spent" {
  tab = open_tab("/")
  tab.click("New York")
  focus_on_days(tab, 0, 1)
  expect plan_figures(tab)[2] == "46"
  expect tab.has_text(css(".budget-row"), "of 600. No fare is checked more than hourly")
  expect tab.is_visible("Every fare here with rises is already refreshed hourly.")
}

test "the field and the slider set the same budget" {
  tab = open_tab("/")
  tab.type("Budget slider", "1250")
  expect tab.value("Price checks a day") == "1250"
  expect checks_by_route(tab).sum() == 1250
  tab.type("Price checks a day", "2,000")
  expect tab.value("Budget slider") == "2000"
  expect checks_by_route(tab).sum() == 2000
}

test "a fraction of a check isn't spent, and nor is a budget that can't be read" {
  tab = open_tab("/")
  tab.type("Price checks a day", "12.9")
  expect checks_by_route(tab).sum() == 12
  expect tab.is_visible("Checks are whole, so that's 12.")
  for mistake in ["-5", "", "plenty"] {
    tab.type("Price checks a day", mistake)
    expect plan_figures(tab) == ["0.0", "0.0", "0"]
    expect tab.is_visible("Type a number from 0 to a billion, such as 600.")
  }
}

test "the chart of returns passes through the plan and the even spread" {
  tab = open_tab("/")
  expect tab.texts(css(".returns .x-tick")).last() == "3,000"
  expect tab.texts(css(".returns .y-tick")).last() == "200"

  // A budget of 600 is a fifth of the way along the plot, which is 386 units wide.
  fares = plain_plan.spend(plain_plan.fares(invent(1), Destination.all, 0, 59), 600)
  planned = returns_area.y_of(fares.sum(it => it.avoided()), 200.0).round_to(1)
  evenly = returns_area.y_of(fares.sum(it => it.avoided_by(1)), 200.0).round_to(1)
  ceiling = returns_area.y_of(fares.sum(it => it.surprises), 200.0).round_to(1)
  expect tab.attribute(css(".returns .ceiling"), "d") == "M40 {ceiling}L426 {ceiling}"
  expect tab.attribute(css(".returns circle"), "cx") == "117.2"
  expect tab.attribute(css(".returns circle"), "cy") == "{planned}"
  expect (tab.attribute(css(".returns .best"), "d") else "").contains("L117.2 {planned}L")
  expect (tab.attribute(css(".returns .evenly"), "d") else "").contains("L117.2 {evenly}L")
}

test "a fare with no rises nearby gets no checks" {
  tab = open_tab("/")
  quiet = plain_plan.fares(invent(1), Destination.all, 0, 59).first_where(it => it.surprises == 0.0)
    else panic("every fare rose")
  focus_on_fare(tab, quiet.route.city, quiet.day)
  expect plan_figures(tab) == ["0.0", "0.0", "0"]
  expect tab.is_visible("No rises were seen here, so there's nothing to avoid.")
}

test "a fare with no rises of its own gets checks for the rises around it" {
  expect plain.rises(plain.within(invent(1), [:denver], 32, 32)) == 0
  tab = open_tab("/")
  focus_on_fare(tab, "Denver", 32)
  expect (plan_figures(tab)[0], plan_figures(tab)[2]) == ("0.2", "23")
}

test "an even spread is over the fares in focus" {
  tab = open_tab("/")
  tab.click("London")
  tab.type("Price checks a day", "150")

  // Sixty fares get two checks each, and half of them get a third.
  fares = plain_plan.fares(invent(1), [:london], 0, 59)
  expect plan_figures(tab)[1]
    == fares.sum(it => (it.avoided_by(2) + it.avoided_by(3)) / 2.0).to_fixed(1)
}

// With their neighbors, these make 8 of the route's 60 fares known.
fn one_busy_week() -> List<Text> {
  [0, 1, 2, 3, 4, 5, 6].flat_map(
    day => checkout_rows(20, "230", day) + checkout_rows(80, "200", day)
  )
}

test "an even spread leaves out the unknown fares, and says so" {
  tab = open_tab("/")
  details = css(".budget-row .detail")
  expect plan_figures(tab) == ["112.6", "74.1", "600"]
  expect tab.texts(details)[1] == "avoided a day with the same budget"

  open_log(tab, log_of(one_busy_week()))
  tab.type("Price checks a day", "8")
  expect plan_figures(tab) == ["65.0", "64.7", "8"]
  expect tab.texts(details)[0].ends_with("That leaves out 52 fares with no checkouts nearby.")
  expect tab.texts(details)[1]
    == "avoided a day with the same budget, spread over 8 fares with checkouts nearby"

  focus_on_days(tab, 0, 7)
  expect plan_figures(tab) == ["65.0", "64.7", "8"]
  expect tab.texts(details)[1] == "avoided a day with the same budget"

  focus_on_days(tab, 20, 30)
  expect plan_figures(tab) == ["unknown", "unknown", "0"]
  expect tab.texts(details)[1] == "avoided a day with the same budget"
}

test "a route with no checkouts takes a minimum from the plan, and nothing from the even spread" {
  tab = open_tab("/")
  open_log(tab, log_of(one_busy_week() + ["2027-01-04,ATL-ORD,0,600,200,,,,,"]))
  tab.type("Price checks a day", "8")
  tab.type(minimum_field, "12 hours")
  expect plan_figures(tab) == ["46.2", "64.7", "8"]
  expect tab.is_visible("The minimum costs 18.8 a day in surprises avoided.")
  expect tab.texts(css(".budget-row .detail"))[1].contains("over 8 fares")
}

test "surprises that are too few to round to a tenth are called under 0.1" {
  tab = open_tab("/")
  focus_on_fare(tab, "Seattle", 59)
  tab.type("Price checks a day", "1")
  expect tab.texts(css(".budget-row .detail"))[0] == "of under 0.1 a day, or 49.8%"
}

// How far up the plot the line for all surprises is, from 0 to 1.
fn ceiling_height(tab: BrowserTab) -> F64 {
  path = tab.attribute(css(".returns .ceiling"), "d") else panic("no line")
  y = path.cut_last(' ').1?.to_float() else panic("not a number")
  returns_area.height_at(y)
}

test "the chart of returns can be read for a quiet fare" {
  tab = open_tab("/")
  focus_on_fare(tab, "Seattle", 59)
  tab.type("Price checks a day", "1")
  expect ceiling_height(tab) > 0.5
  expect tab.texts(css(".returns .y-tick")) == ["0", "0.002", "0.004", "0.006", "0.008"]
  expect tab.texts(css(".returns .x-tick")) == ["0", "5", "10", "15", "20", "25"]
}

// These run from one rise in four weeks to hundreds a day. Washington's 21 to 40 days out have
// exactly one surprise a day, which comes to a hair more when it's added up.
test "all the surprises are in the chart's upper half, at the height that its axis gives them" {
  set_time_limit(120s)
  searches = invent(1)
  tab = open_tab("/")
  for route in [Destination.new_york, :washington, :seattle, :lisbon] {
    tab.click(route.city)
    for (first, last) in [(0, 59), (21, 40), (40, 59), (50, 59), (57, 59), (57, 57)] {
      focus_on_days(tab, first, last)
      surprises = plain_plan.fares(searches, [route], first, last).sum(it => it.surprises)
      axis =
        tab.texts(css(".returns .y-tick")).map(label => label.to_float() else panic("not a number"))
      expect axis[0] == 0.0 and axis[1] > 0.0
      for i, mark in axis { expect mark.is_near(F64(i) * axis[1], 0.000001) }
      expect ceiling_height(tab).is_near(surprises / axis[axis.size - 1], 0.001)
      expect 0.5 < ceiling_height(tab) <= 1.0
    }

    tab.click(route.city)
  }
}

test "the largest budget shows in full" {
  tab = open_tab("/")
  tab.type("Price checks a day", "1,000,000,000")
  for width in [1280, 390] {
    tab.resize(width, 800)
    expect not tab.overflows_horizontally(css("#budget"))
  }
}

// The widths are on each side of the one at which the field gets a row to itself.
test "a budget shows in full however it's written, and leaves room for the slider" {
  set_time_limit(120s)
  tab = open_tab("/")
  for budget in ["7", "888,888,888", "1000000000", "+0001000000000", "1,000,000,000.00"] {
    tab.type("Price checks a day", budget)
    expect tab.is_visible("Shared among the 600 fares in focus.")
    for width in [320, 390, 992, 993, 1280, 1920] {
      tab.resize(width, 800)
      expect not tab.overflows_horizontally(css("#budget, .budget-row"))
      (field, slider) = (tab.bounding_box(css("#budget")), tab.bounding_box("Budget slider"))
      expect not field.overlaps(slider) and slider.width >= 80.0
    }
  }
}

test "the slider stays where it is while it sets the budget" {
  tab = open_tab("/")
  tab.type("Budget slider", "0")
  before = tab.bounding_box("Budget slider")
  tab.type("Budget slider", "3000")
  expect tab.bounding_box("Budget slider") == before
}
