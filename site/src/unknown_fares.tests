// What the whole page says of unknown fares. The invented searches give every fare checkouts, so
// these are written by hand.
import test_tabs { BrowserTab, css, open_tab }
import ./invented_searches { GivenSearches, InventedSearches }
import ./page_helpers { focus_on_days, plan_figures, shade_and_tip, text_of }
import ./rules/destinations { Destination }
import ./rules/samples { denver, left, london, miami, moved }
import ./rules/search { Checkout, Search }

// Everyone searched 10 days out. Nobody checked out for London, and Miami's fare held for a shopper
// who paid for extras. Denver's rose once, dropped once by more, held twice, and lost 96 shoppers.
fn sparse() -> GivenSearches {
  loaded = Checkout { final_price: 25_700, bags: 3500, seats: 1800, exchange: 400 }
  GivenSearches {
    all: [left(), left(), left(), Search { ..left(route: miami), checkout: loaded }]
      + [30, -80, 0, 0].map(dollars => moved(dollars, route: denver))
      + List.filled(96, left(route: denver)),
  }
}

with test_tabs

test "a cell with no checkouts is unknown, and not one where the fare held"
    with InventedSearches = sparse() {
  tab = open_tab("/")
  expect shade_and_tip(tab, ".stale-map", london, 10)
    == (none, "London, 9–11 days out: no checkouts, so unknown")
  expect shade_and_tip(tab, ".stale-map", miami, 10)
    == ("0", "Miami, 9–11 days out: 0 of 1 checkout met a rise")
  expect shade_and_tip(tab, ".stale-map", denver, 11)
    == ("4", "Denver, 10–12 days out: 1 of 4 checkouts met a rise")
  expect shade_and_tip(tab, ".stale-map", denver, 12)
    == (none, "Denver, 11–13 days out: no checkouts, so unknown")
  expect tab.count(css(".stale-map .fare-grid [data-shade]")) == 6
  expect tab.texts(css(".route-share"))
    == List<Text>.filled(4, "unknown") + ["0.0%", "25.0%"] + List<Text>.filled(4, "unknown")
}

test "a focus with no checkouts has no shares and no points" with InventedSearches = sparse() {
  tab = open_tab("/")
  expect tab.texts(css(".summary .figure")) == ["20.0%", "20.0%", "60.0%", "99"]
  expect (tab.count(css(".age-panel circle")), tab.count(css(".reaction-panel circle"))) == (2, 3)

  tab.click("London")
  expect tab.texts(css(".summary .figure")) == ["unknown", "unknown", "unknown", "3"]
  expect tab.texts(css(".summary .detail"))
    == ["0 checkouts", "0 checkouts", "0 of 0 checkouts", "of 3 searches never reached checkout"]
  expect tab.texts(css(".curves .finding")) == [
    "Share of checkouts that met a rise: unknown in a quote's first 3 hours, and unknown in its last 3.",
    "Share who booked: unknown when the fare held, and unknown when it rose.",
  ]
  expect tab.count(css(".curves circle")) == 0
  expect tab.texts(css(".stamp")) == ["Unknown"]
}

test "only the fare that rose gets checks, though it dropped by more"
    with InventedSearches = sparse() {
  tab = open_tab("/")
  tab.type("Price checks a day", "1,000,000,000")
  expect tab.texts(css(".route-checks")) == ["0", "0", "0", "0", "0", "69", "0", "0", "0", "0"]
  expect tab.texts(css(".schedule tbody td")) == ["Denver", "9–11 days out", "1 h", "69", "0.03"]
  expect shade_and_tip(tab, ".plan-map", london, 10)
    == ("0", "London, 10 days out: only the daily reload")
}

test "with no searches at all, every part of the page is still drawn"
    with InventedSearches = GivenSearches { all: [] } {
  tab = open_tab("/")
  expect tab.texts(css(".summary .figure")) == ["unknown", "unknown", "unknown", "0"]
  expect tab.count(css(".fare-grid i")) == 2 * 600
  expect tab.count(css(".stale-map .fare-grid [data-shade]")) == 0
  expect tab.count(css(".hot-spots button")) == 0
  expect tab.count(css("svg.chart")) == 3
  expect tab.texts(css(".replay .count")) == ["0", "?", "0", "?"]
  expect tab.texts(css(".receipt p")) == List<Text>.filled(5, "No search in focus is like this.")
  expect tab.is_disabled("Download CSV")
}

test "with no checkouts to go on, the plan doesn't say that there's nothing to avoid"
    with InventedSearches = sparse() {
  tab = open_tab("/")
  tab.click("London")
  expect plan_figures(tab) == ["unknown", "unknown", "0"]
  expect tab.texts(css(".budget-row .detail"))[0] == "Nobody reached checkout here"
  expect tab.texts(css(".returns .finding"))
    == ["Nobody reached checkout here, so what checks would avoid is unknown."]
  expect tab.count(css(".returns path, .returns circle")) == 0
  expect tab.has_text(css(".schedule"), "No checks are planned.")

  // Miami's one checkout is evidence for the day after it, but not for the day after that.
  tab.click("Miami")
  focus_on_days(tab, 11, 59)
  expect plan_figures(tab) == ["0.0", "0.0", "0"]
  expect tab.texts(css(".returns .finding"))
    == ["No rises were seen here, but what checks would avoid is unknown for 97 fares."]
  expect tab.count(css(".returns path, .returns circle")) == 6
  focus_on_days(tab, 12, 59)
  expect plan_figures(tab) == ["unknown", "unknown", "0"]
}

test "the bar and the replay give no estimate where the plan has none"
    with InventedSearches = sparse() {
  tab = open_tab("/")
  tab.click("London")
  expect tab.texts(css(".focus-bar a")) == ["What checks would avoid is unknown"]
  expect tab.texts(css(".verdict")) == ["Nobody reached checkout here, so there's no estimate."]
  expect tab.is_disabled("Replay with this plan")
}

test "one fare that held doesn't vouch for the unknown ones beside it"
    with InventedSearches = sparse() {
  tab = open_tab("/")
  tab.click("London")
  tab.click("Miami")
  expect tab.texts(css(".returns .finding"))
    == ["No rises were seen here, but what checks would avoid is unknown for 117 fares."]
  expect tab.texts(css(".budget-row .detail"))[0]
    == "No rises were seen here. That leaves out 117 fares with no checkouts nearby."
}

test "the map's key explains the unknown cells" with InventedSearches = sparse() {
  tab = open_tab("/")
  expect tab.texts(css(".stale-map .shade-key span")).last() == "unknown"
  expect tab.count(css(".shade-key .shade:not([data-shade])")) == 1
}

// Every estimate is written to a tenth. So are the shares, but those end in a percent sign.
fn has_estimate(text: Str) -> Bool {
  text.split('.').list()[1..].any(rest => {
    rest.size > 0 and rest[0].is_digit() and not (rest.size > 1 and rest[1] is '0'..='9' | '%')
  })
}

// This reads the whole page, so it also covers any place that gives the estimate in future.
test "the page estimates only what it has checkouts for, and says what that leaves out"
    with InventedSearches = sparse() {
  set_time_limit(120s)
  routes: List<Destination> =
    each([:london], [:miami], [:denver], [:london, :miami], [:seattle, :miami, :denver])
  tab = open_tab("/")
  for route in routes { tab.click(route.city) }
  for (first, last) in [(0, 8), (8, 9), (9, 11), (11, 12), (12, 59)] {
    focus_on_days(tab, first, last)

    // Only Miami and Denver have checkouts, which are evidence for 9 to 11 days out.
    known_days = max(min(last, 11) - max(first, 9) + 1, 0)
    known = known_days * routes.count(route => route is :miami | :denver)
    unknown = routes.size * (last - first + 1) - known
    page = text_of(tab, "body")
    expect has_estimate(page) == (known > 0)
    expect page.contains("nothing to avoid") == (unknown == 0 and not routes.has(:denver))
    expect page.contains("leaves out") == (known > 0 and unknown > 0)
    expect page.contains("leaves out {unknown} fare") == page.contains("leaves out")
  }
}
