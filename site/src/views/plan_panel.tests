import test_tabs { BrowserTab, css, open_tab }
import ../page_helpers { focus_on_days, focus_on_fare, plan_figures, whole_number }
import ../plain
import ../plain_plan
import ../rules/invent { invent }
import ../rules/destinations { Destination }

with test_tabs

fn checks_by_route(tab: BrowserTab) -> List<Int> {
  tab.texts(css(".route-checks")).map(text => whole_number(text))
}

test "the plan is the one that a plain planner makes" {
  tab = open_tab("/")
  fares = plain_plan.spend(plain_plan.fares(invent(1), Destination.all, 0, 59), 600)
  (avoided, today) = (fares.sum(it => it.avoided()), fares.sum(it => it.surprises))
  expect plan_figures(tab)
    == [avoided.to_fixed(1), fares.sum(it => it.avoided_by(1)).to_fixed(1), "600"]
  expect tab.is_visible(
    "of about {today.to_fixed(1)} a day, or {(100.0 * avoided / today).to_fixed(1)}%"
  )
  expect checks_by_route(tab)
    == Destination.all.map(route => fares.filter(it => it.route == route).sum(it => it.checks))

  gain = plain_plan.spend(fares, 100).sum(it => it.avoided()) - avoided
  expect tab.is_visible("Another 100 checks would avoid {gain.to_fixed(1)} more a day.")
}

test "a budget that's more than is useful isn't all spent" {
  tab = open_tab("/")
  tab.click("New York")
  focus_on_days(tab, 0, 1)
  expect plan_figures(tab)[2] == "46"
  expect tab.has_text(css(".budget-row"), "of 600. No fare is checked more than hourly")
  expect tab.is_visible("Every fare here with rises is already refreshed hourly.")
}

test "the field and the slider set the same budget" {
  tab = open_tab("/")
  tab.type("Budget slider", "1250")
  expect tab.value("Price checks a day") == "1250"
  expect checks_by_route(tab).sum() == 1250
  tab.type("Price checks a day", "2,000")
  expect tab.value("Budget slider") == "2000"
  expect checks_by_route(tab).sum() == 2000
}

test "a fraction of a check isn't spent, and nor is a budget that can't be read" {
  tab = open_tab("/")
  tab.type("Price checks a day", "12.9")
  expect checks_by_route(tab).sum() == 12
  expect tab.is_visible("Checks are whole, so that's 12.")
  for mistake in ["-5", "", "plenty"] {
    tab.type("Price checks a day", mistake)
    expect plan_figures(tab) == ["0.0", "0.0", "0"]
    expect tab.is_visible("Type a number from 0 to a billion, such as 600.")
  }
}

test "a fare with no rises nearby gets no checks" {
  tab = open_tab("/")
  quiet = plain_plan.fares(invent(1), Destination.all, 0, 59).first_where(it => it.surprises == 0.0)
    else panic("every fare rose")
  focus_on_fare(tab, quiet.route.city, quiet.day)
  expect plan_figures(tab) == ["0.0", "0.0", "0"]
  expect tab.is_visible("No rises were seen here, so there's nothing to avoid.")
}

test "a fare with no rises of its own gets checks for the rises around it" {
  expect plain.rises(plain.within(invent(1), [:denver], 32, 32)) == 0
  tab = open_tab("/")
  focus_on_fare(tab, "Denver", 32)
  expect (plan_figures(tab)[0], plan_figures(tab)[2]) == ("0.2", "23")
}

test "surprises that are too few to round to a tenth are called under 0.1" {
  tab = open_tab("/")
  focus_on_fare(tab, "Seattle", 59)
  tab.type("Price checks a day", "1")
  expect tab.texts(css(".budget-row .detail"))[0] == "of under 0.1 a day, or 49.8%"
}

test "the largest budget shows in full" {
  tab = open_tab("/")
  tab.type("Price checks a day", "1,000,000,000")
  for width in [1280, 390] {
    tab.resize(width, 800)
    expect not tab.overflows_horizontally(css("#budget"))
  }
}

// The widths are on each side of the one at which the field gets a row to itself.
test "a budget shows in full however it's written, and leaves room for the slider" {
  set_time_limit(120s)
  tab = open_tab("/")
  for budget in ["7", "888,888,888", "1000000000", "+0001000000000", "1,000,000,000.00"] {
    tab.type("Price checks a day", budget)
    expect tab.is_visible("Shared among the 600 fares in focus.")
    for width in [320, 390, 992, 993, 1280, 1920] {
      tab.resize(width, 800)
      expect not tab.overflows_horizontally(css("#budget, .budget-row"))
      (field, slider) = (tab.bounding_box(css("#budget")), tab.bounding_box("Budget slider"))
      expect not field.overlaps(slider) and slider.width >= 80.0
    }
  }
}

test "the slider stays where it is while it sets the budget" {
  tab = open_tab("/")
  tab.type("Budget slider", "0")
  before = tab.bounding_box("Budget slider")
  tab.type("Budget slider", "3000")
  expect tab.bounding_box("Budget slider") == before
}
