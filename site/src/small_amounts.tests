// An amount that's small is never shown as none, nor a share that's nearly all as the whole.
import test_tabs { css, open_tab }
import ./page_helpers { focus_on_days, focus_on_fare, open_log, plan_figures, schedule_lines }
import ./rules/sample_logs { checkout_rows, date_after, log_of, route_code }

with test_tabs

// The same rows for each of the 3,000 fares of 50 routes.
fn for_every_fare(rows: fn(Str, Int) -> List<Text>) -> List<Text> {
  List.filled_by(3000, fare => rows(route_code(fare / 60), fare % 60)).flat_map(it => it)
}

test "a plan that avoids a sliver of the surprises doesn't say that it avoids none" {
  tab = open_tab("/")
  open_log(tab, log_of(for_every_fare((route, day) => {
    checkout_rows(1, "230", day, route: route) + checkout_rows(4, "200", day, route: route)
  })))

  plan = css(".budget-row .outcome:first-of-type dd")
  tab.type("Price checks a day", "1")
  expect tab.texts(plan) == ["0.5", "of about 3000.0 a day, or < 0.1%"]
  tab.type("Price checks a day", "0")
  expect tab.texts(plan) == ["0.0", "of about 3000.0 a day, or 0.0%"]
}

test "one rise of 40 cents in 2,501 checkouts shows everywhere" {
  tab = open_tab("/")
  held = checkout_rows(2500, "200", 0)
  open_log(tab, log_of(checkout_rows(1, "200.40", 0) + held))
  expect tab.texts(css(".summary .figure")) == ["< 0.1%", "0.0%", "> 99.9%", "0"]
  expect tab.texts(css(".summary .detail"))[0] == "1 checkout, up less than $1 on average"
  expect tab.texts(css(".route-share, .hot-spots b")) == ["< 0.1%", "< 0.1%"]
  expect tab.attribute(css(".age-panel .slice:nth-of-type(4)"), "data-tip")
    == "9–12 hours old: 1 of 2,501 rose (< 0.1%), and 0 of 2,501 dropped (0.0%)"

  open_log(tab, log_of(held))
  expect tab.texts(css(".summary .figure")) == ["0.0%", "0.0%", "100.0%", "0"]
}

test "one check that's spread over 3,000 fares still avoids something" {
  // The only rise in four weeks has its first three days to itself.
  rise = checkout_rows(1, "230", 0, route: route_code(0))
  held = for_every_fare((route, day) => checkout_rows(1, "200", day, route: route))[3..]
  other_dates = List.filled_by(28, i => "{date_after(i)},{route_code(0)},0,600,200,,,,,")
  tab = open_tab("/")
  open_log(tab, log_of(rise + held + other_dates))
  tab.type("Price checks a day", "1")
  expect plan_figures(tab) == ["< 0.1", "< 0.1", "1"]
}

// This reads the whole page, so it also covers any place that gives a share or an average in
// future.
test "where nothing is none or the whole, nothing on the page says so" {
  // At the youngest and oldest quotes, a few fares move by a cent, and nearly everyone books.
  rows = [0, 1439].flat_map(age => {
    [(5000, "200", "yes"), (1, "200", "no"), (1, "200.01", "yes"), (1, "199.99", "yes")].flat_map(
      ((count, price, booked)) => {
        row = "2027-01-04,JFK-LAX,0,{age},200,{price},,,,"
        List.filled(count, row + booked) + if price == "200" { [] } else { [row + "no"] }
      }
    )
  })

  tab = open_tab("/")
  open_log(tab, log_of(rows))
  page = " " + tab.screen().words().list().join(" ")
  for untrue in [" 0.0%", " 100.0%", " $0 "] { expect not page.contains(untrue) }

  for untrue in ["(0.0%", "(100.0%"] { expect tab.count(css("[data-tip*='{untrue}']")) == 0 }
  expect ["< 0.1%", "> 99.9%", "less than $1"].all(words => page.contains(words))
}

test "one rise in 400 dates is a gain that's small, but not none" {
  tab = open_tab("/")
  tab.type("Price checks a day", "1")
  open_log(tab, log_of(List.filled_by(400, i => {
    "{date_after(i)},JFK-LAX,50,600,200,{if i == 0 { 230 } else { 200 }},,,,no"
  })))

  focus_on_days(tab, 50, 50)
  expect tab.texts(css(".schedule tbody td")) == ["JFK-LAX", "50 days out", "12 h", "1", "< 0.01"]
  expect schedule_lines(tab) == ["JFK-LAX,50,50,720,1,0.000139,720"]

  // Hourly checks avoid nearly 23/24 of one surprise in 9 fares and 400 dates.
  tab.type("Price checks a day", "23")
  expect schedule_lines(tab)[0].starts_with("JFK-LAX,50,50,60,23,0.000266,")
}

test "surprises that are too few to round to a tenth are called under 0.1" {
  tab = open_tab("/")
  focus_on_fare(tab, "Seattle", 59)
  tab.type("Price checks a day", "1")
  expect tab.texts(css(".budget-row .detail"))[0] == "of under 0.1 a day, or 49.8%"
}
