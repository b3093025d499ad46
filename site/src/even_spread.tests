// The even spread that the plan is compared with, in its figure and in the chart of returns.
import test_tabs { BrowserTab, css, open_tab }
import ./invented_searches { GivenSearches, InventedSearches }
import ./page_helpers { focus_on_days, minimum_field, open_log, plan_figures, returns_area }
import ./plain_plan { Fare }
import ./rules/destinations { Destination }
import ./rules/invent { invent }
import ./rules/minimum { Minimum }
import ./rules/network { DaysOut }
import ./rules/sample_logs { checkout_rows, log_of, rows_for }
import ./rules/samples { left, moved }
import ./rules/search { Search }

with test_tabs

test "an even spread is over the fares in focus" {
  tab = open_tab("/")
  tab.click("London")
  tab.type("Price checks a day", "150")

  // Sixty fares get two checks each, and half of them get a third.
  fares = plain_plan.fares(invent(1), [:london], 0, 59)
  expect plan_figures(tab)[1]
    == fares.sum(it => (it.avoided_by(2) + it.avoided_by(3)) / 2.0).to_fixed(1)
}

// With their neighbors, these make 8 of the route's 60 fares known.
fn one_busy_week() -> List<Text> {
  [0, 1, 2, 3, 4, 5, 6].flat_map(
    day => checkout_rows(20, "230", day) + checkout_rows(80, "200", day)
  )
}

test "an even spread leaves out the unknown fares, and says so" {
  tab = open_tab("/")
  details = css(".budget-row .detail")
  expect plan_figures(tab) == ["112.6", "74.1", "600"]
  expect tab.texts(details)[1] == "avoided a day with the same budget"

  open_log(tab, log_of(one_busy_week()))
  tab.type("Price checks a day", "8")
  expect plan_figures(tab) == ["65.0", "64.7", "8"]
  expect tab.texts(details)[0].ends_with("That leaves out 52 fares with no checkouts nearby.")
  expect tab.texts(details)[1]
    == "avoided a day with the same budget, spread over 8 fares with checkouts nearby"

  focus_on_days(tab, 0, 7)
  expect plan_figures(tab) == ["65.0", "64.7", "8"]
  expect tab.texts(details)[1] == "avoided a day with the same budget"

  focus_on_days(tab, 20, 30)
  expect plan_figures(tab) == ["unknown", "unknown", "0"]
  expect tab.texts(details)[1] == "avoided a day with the same budget"
}

test "a route with no checkouts takes a minimum from the plan, and nothing from the even spread" {
  tab = open_tab("/")
  open_log(tab, log_of(one_busy_week() + ["2027-01-04,ATL-ORD,0,600,200,,,,,"]))
  tab.type("Price checks a day", "8")
  tab.type(minimum_field, "12 hours")
  expect plan_figures(tab) == ["46.2", "64.7", "8"]
  expect tab.is_visible("The minimum costs 18.8 a day in surprises avoided.")
  expect tab.texts(css(".budget-row .detail"))[1].contains("over 8 fares")
}

type Rises = Int where 0 <= it <= 8

// A fare that twenty shoppers checked out for.
data Busy { route: Destination, day: DaysOut, rises: Rises }

fn Busy.searches(self) -> List<Search> {
  List.filled_by(
    20,
    i => moved(if i < @rises { 30 } else { 0 }, route: @route.route(), days_out: @day),
  )
}

fn numbers(texts: [Text]) -> List<F64> {
  texts.map(text => text.replace(",", "").to_float() else panic("not a number"))
}

// The figure, the words under it and the chart's line are all those of the plain planner.
fn expect_even_spread(tab: BrowserTab, fares: [Fare], budget: Int) {
  [figure, words] = tab.texts(css(".budget-row .held dd")) else panic("no figure")
  avoided = plain_plan.avoided_evenly(fares, budget) else {
    expect (figure, tab.count(css(".returns .evenly"))) == ("unknown", 0)
    expect not words.contains("over")
    return
  }

  expect figure == if 0.0 < avoided < 0.05 { "< 0.1" } else { avoided.to_fixed(1) }
  known = fares.count(it => it.is_known)
  expect words.contains("over {known} fare") == (known < fares.size)

  // The plot is 386 units wide.
  widest = numbers(tab.texts(css(".returns .x-tick"))).max() else panic("no axis")
  highest = numbers(tab.texts(css(".returns .y-tick"))).max() else panic("no axis")
  path = tab.attribute(css(".returns .evenly"), "d") else panic("no line")
  for point in path[1..].split('L') {
    [x, y] = numbers(point.split(' ').list().map(it => copy it)) else panic("not a point")
    checks = ((x - 40.0) / 386.0 * widest).round().to_int_clamped(0, 1_000_000)
    wanted = plain_plan.avoided_evenly(fares, checks) else panic("some fare is known")
    expect y.is_near(returns_area.y_of(wanted, highest), 0.1)
  }
}

test "the even spread is over the known fares, whatever searches with no checkout are added" (
  busy: (Busy, Busy, Busy),
  added: (Destination, Destination, DaysOut),
  days: (DaysOut, DaysOut),
  budget: u8,
  minimum: Minimum,
) with InventedSearches = GivenSearches { all: [] } {
  tab = open_tab("/")
  tab.type("Price checks a day", "{budget}")
  tab.type(minimum_field, minimum.label)

  checked_out = [busy.0, busy.1, busy.2].flat_map(fare => fare.searches())
  unknown = [added.0, added.1].map(route => left(route: route.route(), days_out: added.2))
  (first, last) = (min(days.0, days.1), max(days.0, days.1))
  var whole_network = Set<Text>()
  for searches in [checked_out, checked_out + unknown] {
    routes = Destination.all.filter(route => searches.any(it => it.route == route.route()))
    open_log(tab, log_of(rows_for(searches, 1, 2)))
    expect_even_spread(tab, plain_plan.fares(searches, routes, 0, 59, dates: 2), budget)
    whole_network.add(tab.texts(css(".budget-row .held dd")).join(" "))

    tab.click("BOS-{busy.0.route.code}")
    focus_on_days(tab, first, last)
    fares = plain_plan.fares(searches, [busy.0.route], first, last, dates: 2)
    expect_even_spread(tab, fares, budget)
  }

  expect whole_network.size == 1
}
