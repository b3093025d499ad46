import test_tabs { BrowserTab, css, open_tab }
import ../page_helpers { checks_by_route, focus_on_days, plan_figures }

with test_tabs

test "a budget that's more than is useful isn't all spent" {
  tab = open_tab("/")
  tab.click("New York")
  focus_on_days(tab, 0, 1)
  expect plan_figures(tab)[2] == "46"
  expect tab.has_text(css(".budget-row"), "of 600. No fare is checked more than hourly")
  expect tab.is_visible("Every fare here with rises is already refreshed hourly.")
}

test "the field and the slider set the same budget" {
  tab = open_tab("/")
  tab.type("Budget slider", "1250")
  expect tab.value("Price checks a day") == "1250"
  expect checks_by_route(tab).sum() == 1250
  tab.type("Price checks a day", "2,000")
  expect tab.value("Budget slider") == "2000"
  expect checks_by_route(tab).sum() == 2000
}

test "a fraction of a check isn't spent, and nor is a budget that can't be read" {
  tab = open_tab("/")
  tab.type("Price checks a day", "12.9")
  expect checks_by_route(tab).sum() == 12
  expect tab.is_visible("Checks are whole, so that's 12.")
  for mistake in ["-5", "", "plenty"] {
    tab.type("Price checks a day", mistake)
    expect plan_figures(tab) == ["0.0", "0.0", "0"]
    expect tab.is_visible("Type a number from 0 to a billion, such as 600.")
  }
}

test "the largest budget shows in full" {
  tab = open_tab("/")
  tab.type("Price checks a day", "1,000,000,000")
  for width in [1280, 390] {
    tab.resize(width, 800)
    expect not tab.overflows_horizontally(css("#budget"))
  }
}

// The widths are on each side of the one at which the field gets a row to itself.
test "a budget shows in full however it's written, and leaves room for the slider" {
  set_time_limit(120s)
  tab = open_tab("/")
  for budget in ["7", "888,888,888", "1000000000", "+0001000000000", "1,000,000,000.00"] {
    tab.type("Price checks a day", budget)
    expect tab.is_visible("Shared among the 600 fares in focus.")
    for width in [320, 390, 992, 993, 1280, 1920] {
      tab.resize(width, 800)
      expect not tab.overflows_horizontally(css("#budget, .budget-row"))
      (field, slider) = (tab.bounding_box(css("#budget")), tab.bounding_box("Budget slider"))
      expect not field.overlaps(slider) and slider.width >= 80.0
    }
  }
}

test "the slider stays where it is while it sets the budget" {
  tab = open_tab("/")
  tab.type("Budget slider", "0")
  before = tab.bounding_box("Budget slider")
  tab.type("Budget slider", "3000")
  expect tab.bounding_box("Budget slider") == before
}
