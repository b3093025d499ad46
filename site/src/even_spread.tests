// The even spread, on logs where most fares are unknown.
import test_tabs { BrowserTab, css, open_tab }
import ./page_helpers { focus_on_days, minimum_field, open_log, returns_area }
import ./plain_plan { Fare }
import ./rules/destinations { Destination }
import ./rules/minimum { Minimum }
import ./rules/network { DaysOut }
import ./rules/sample_logs { log_of, rows_for }
import ./rules/samples { left, moved }
import ./rules/search { Search }
import ./search_log { GivenSearches, SearchLog }

with test_tabs

type Rises = Int where 0 <= it <= 8

// A fare that twenty shoppers checked out for.
data Busy { route: Destination, day: DaysOut, rises: Rises }

fn Busy.searches(self) -> List<Search> {
  List.filled_by(
    20,
    i => moved(if i < @rises { 30 } else { 0 }, route: @route.route(), days_out: @day),
  )
}

fn numbers(texts: [Text]) -> List<F64> {
  texts.map(text => text.replace(",", "").to_float() else panic("not a number"))
}

// The figure, the words under it and the chart's line are all those of the plain planner.
fn expect_even_spread(tab: BrowserTab, fares: [Fare], budget: Int) {
  [figure, words] = tab.texts(css(".budget-row .held dd")) else panic("no figure")
  avoided = plain_plan.avoided_evenly(fares, budget) else {
    expect (figure, tab.count(css(".returns .evenly"))) == ("unknown", 0)
    expect not words.contains("over")
    return
  }

  expect figure == if 0.0 < avoided < 0.05 { "< 0.1" } else { avoided.to_fixed(1) }
  known = fares.count(it => it.is_known)
  expect words.contains("over {known} fare") == (known < fares.size)

  // The plot is 386 units wide.
  widest = numbers(tab.texts(css(".returns .x-tick"))).max() else panic("no axis")
  highest = numbers(tab.texts(css(".returns .y-tick"))).max() else panic("no axis")
  path = tab.attribute(css(".returns .evenly"), "d") else panic("no line")
  for point in path[1..].split('L') {
    [x, y] = numbers(point.split(' ').list().map(it => copy it)) else panic("not a point")
    checks = ((x - 40.0) / 386.0 * widest).round().to_int_clamped(0, 1_000_000)
    wanted = plain_plan.avoided_evenly(fares, checks) else panic("some fare is known")
    expect y.is_near(returns_area.y_of(wanted, highest), 0.1)
  }
}

test "the even spread is over the known fares, whatever searches with no checkout are added" (
  busy: (Busy, Busy, Busy),
  added: (Destination, Destination, DaysOut),
  days: (DaysOut, DaysOut),
  budget: u8,
  minimum: Minimum,
) with SearchLog = GivenSearches { all: [] } {
  tab = open_tab("/")
  tab.type("Price checks a day", "{budget}")
  tab.type(minimum_field, minimum.label)

  checked_out = [busy.0, busy.1, busy.2].flat_map(fare => fare.searches())
  unknown = [added.0, added.1].map(route => left(route: route.route(), days_out: added.2))
  (first, last) = (min(days.0, days.1), max(days.0, days.1))
  var whole_network = Set<Text>()
  for searches in [checked_out, checked_out + unknown] {
    routes = Destination.all.filter(route => searches.any(it => it.route == route.route()))
    open_log(tab, log_of(rows_for(searches, 1, 2)))
    expect_even_spread(tab, plain_plan.fares(searches, routes, 0, 59, dates: 2), budget)
    whole_network.add(tab.texts(css(".budget-row .held dd")).join(" "))

    tab.click("BOS-{busy.0.route.code}")
    focus_on_days(tab, first, last)
    fares = plain_plan.fares(searches, [busy.0.route], first, last, dates: 2)
    expect_even_spread(tab, fares, budget)
  }

  expect whole_network.size == 1
}
