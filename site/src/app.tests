import test_tabs { BrowserTab, css, open_tab }
import ./page_helpers { focus_on_days, open_log, plan_figures, schedule_lines, text_of }
import ./plain
import ./rules/invent { invent }
import ./rules/sample_logs { log_of, small_rows }

with test_tabs

test "the example in README.md runs as it's shown" {
  tab = open_tab("/")
  open_log(tab, log_of(small_rows), name: "small.csv")
  expect text_of(tab, ".counts")
    == "6 rows used, 0 out of range and 0 unreadable. Figures “a day” are over 2 dates."
  expect tab.texts(css(".summary .figure")) == ["25.0%", "25.0%", "50.0%", "2"]

  tab.type("Price checks a day", "3")
  expect plan_figures(tab) == ["0.2", "0.2", "3"]
  expect tab.texts(css(".budget-row .detail"))[0]
    == "of about 0.4 a day, or 55.4%. That leaves out 117 fares with no checkouts nearby."
  expect schedule_lines(tab) == ["JFK-LAX,0,0,480,2,0.155,480 960", "JFK-LAX,1,1,720,1,0.075,720"]
  expect tab.downloads()[0].name == "refresh-schedule.csv"
}

test "inventing new searches changes the figures" {
  tab = open_tab("/")
  tab.click("Invent new searches")
  expect tab.texts(css(".summary .figure")) == plain.headline_figures(invent(2))
}

test "the bar at the top gives the plan's figures" {
  tab = open_tab("/")
  tab.type("Price checks a day", "250")
  avoided = plan_figures(tab)[0]
  expect tab.texts(css(".focus-bar a")) == ["250 checks a day would avoid {avoided} surprises"]
}

test "the page fits a phone" {
  tab = open_tab("/")
  tab.resize(360, 740)
  expect not tab.overflows_horizontally(css("html"))
}

test "no run of clicks and typing breaks the page" {
  set_time_limit(180s)
  tab = open_tab("/")
  tab.run_random_steps(40)
  expect tab.count(css(".summary .figure")) == 4
}

fn is_focus_under_the_bar(tab: BrowserTab) -> Bool {
  tab.count(css(".focus-bar :focus")) == 0
    and tab.bounding_box(css(":focus")).overlaps(tab.bounding_box(css(".focus-bar")))
}

test "going back to a route that's under the bar brings it into view" {
  tab = open_tab("/")
  tab.focus("Seattle")
  tab.scroll_by("Seattle", 0.0, tab.bounding_box("Denver").y)
  tab.press("shift+tab")
  expect tab.is_focused("Denver")
  expect not is_focus_under_the_bar(tab)
}

test "no control is under the bar when Shift+Tab reaches it" {
  set_time_limit(120s)
  (width, height) = each((1280, 800), (360, 740))
  tab = open_tab("/")
  tab.resize(width, height)

  // This focus has the longest title, which makes the bar taller on a phone.
  tab.click("Washington")
  tab.click("Reykjavík")
  focus_on_days(tab, 10, 59)
  tab.focus("Show other searches")
  while not tab.is_focused("Invent new searches") {
    expect not is_focus_under_the_bar(tab)
    tab.press("shift+tab")
  }
}
