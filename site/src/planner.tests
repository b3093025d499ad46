// Which plan is made for a budget, a focus and a set of searches.
import test_tabs { css, open_tab }
import ./page_helpers {
  checks_by_route, focus_on_fare, open_log, plan_figures, schedule_lines, text_of,
}
import ./plain
import ./plain_plan
import ./rules/destinations { Destination }
import ./rules/invent { invent }
import ./rules/sample_logs { checkout_rows, log_of, rows_for }

with test_tabs

test "the plan is the one that a plain planner makes" {
  tab = open_tab("/")
  fares = plain_plan.spend(plain_plan.fares(invent(1), Destination.all, 0, 59), 600)
  (by_plan, today) = (fares.sum(it => it.avoided()), fares.sum(it => it.surprises))
  expect plan_figures(tab)
    == [by_plan.to_fixed(1), fares.sum(it => it.avoided_by(1)).to_fixed(1), "600"]
  expect tab.is_visible(
    "of about {today.to_fixed(1)} a day, or {(100.0 * by_plan / today).to_fixed(1)}%"
  )
  expect checks_by_route(tab)
    == Destination.all.map(route => fares.filter(it => it.route == route).sum(it => it.checks))

  gain = plain_plan.spend(fares, 100).sum(it => it.avoided()) - by_plan
  expect tab.is_visible("Another 100 checks would avoid {gain.to_fixed(1)} more a day.")
}

test "a log's plan is the one that a plain planner makes over its dates" {
  set_time_limit(120s)
  dates = each(3, 90)
  searches = plain.within(invent(1), [:denver, :lisbon], 0, 59)
  tab = open_tab("/")
  tab.type("Price checks a day", "150")
  open_log(tab, log_of(rows_for(searches, 1, dates)))
  fares = plain_plan.spend(plain_plan.fares(searches, [:denver, :lisbon], 0, 59, dates: dates), 150)
  expect plan_figures(tab)[0] == fares.sum(it => it.avoided()).to_fixed(1)
  expect tab.texts(css(".route-checks"))
    == [fares[..60], fares[60..]].map(on_route => "{on_route.sum(it => it.checks)}")
}

test "the invented searches, logged three times over, give the same plan" {
  set_time_limit(180s)
  tab = open_tab("/")
  searches = invent(1)
  open_log(tab, log_of([0, 28, 56].flat_map(day => rows_for(searches, day, day + 27))))
  expect text_of(tab, ".counts")
    == "335,970 rows used, 0 out of range and 0 unreadable. Figures “a day” are over 84 dates."
  expect tab.texts(css(".route"))[0] == "BOS-DCA"
  expect tab.texts(css(".summary .figure")) == ["9.5%", "4.2%", "86.3%", "194,355"]
  expect plan_figures(tab) == ["112.6", "74.1", "600"]
  expect tab.texts(css(".budget-row .detail"))[0] == "of about 160.4 a day, or 70.2%"
  expect schedule_lines(tab).size == 73
}

test "a fare with no rises nearby gets no checks" {
  tab = open_tab("/")
  quiet = plain_plan.fares(invent(1), Destination.all, 0, 59).first_where(it => it.surprises == 0.0)
    else panic("every fare rose")
  focus_on_fare(tab, quiet.route.city, quiet.day)
  expect plan_figures(tab) == ["0.0", "0.0", "0"]
  expect tab.is_visible("No rises were seen here, so there's nothing to avoid.")
}

test "a fare with no rises of its own gets checks for the rises around it" {
  expect plain.rises(plain.within(invent(1), [:denver], 32, 32)) == 0
  tab = open_tab("/")
  focus_on_fare(tab, "Denver", 32)
  expect (plan_figures(tab)[0], plan_figures(tab)[2]) == ("0.2", "23")
}

test "of fares that all tie, the first route's first days get the checks" {
  rows = ["JFK-LAX", "ATL-ORD"].flat_map(route => {
    List.filled_by(60, day => day).flat_map(day => {
      checkout_rows(1, "230", day, route: route) + checkout_rows(4, "200", day, route: route)
    })
  })

  tab = open_tab("/")
  open_log(tab, log_of(rows))
  tab.type("Price checks a day", "3")
  expect plan_figures(tab) == ["1.4", "1.4", "3"]
  expect schedule_lines(tab) == ["ATL-ORD,0,2,720,3,1.386,720"]
}
