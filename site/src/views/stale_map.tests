import test_tabs { BrowserTab, css, open_tab, role }
import ../page_helpers { map_cell, open_log, plan_figures, text_of }
import ../plain
import ../rules/destinations { Destination }
import ../rules/invent { invent }
import ../rules/sample_logs { checkout_rows, log_of, route_code, rows_for_routes, small_rows }

with test_tabs

test "clicking routes narrows the figures, and clicking them again widens them" {
  tab = open_tab("/")
  searches = invent(1)
  expect tab.is_disabled("Show everything")
  tab.click("London")
  tab.click("Miami")
  expect tab.texts(css(".focus-bar p")) == ["Miami and London, any day"]
  expect tab.attribute("London", "aria-pressed") == "true"
  expect tab.texts(css(".summary .figure"))
    == plain.headline_figures(plain.within(searches, [:miami, :london], 0, 59))
  expect tab.count(css(".stale-map .shade.faded")) == 8 * 60

  tab.click("London")
  expect tab.texts(css(".summary .figure"))
    == plain.headline_figures(plain.within(searches, [:miami], 0, 59))
  tab.click("Show everything")
  expect tab.texts(css(".summary .figure")) == plain.headline_figures(searches)
  expect tab.attribute("Miami", "aria-pressed") == "false"
}

test "picking all ten routes is a focus of its own, with a fresh page's figures" {
  tab = open_tab("/")
  for route in Destination.all { tab.click(route.city) }
  expect text_of(tab, ".focus-bar p") == "10 routes, any day"
  expect not tab.is_disabled("Show everything")
  expect tab.texts(css(".summary .figure"))[..3] == ["9.5%", "4.2%", "86.3%"]
  expect plan_figures(tab) == ["112.6", "74.1", "600"]
}

test "each route has its own share of rises" {
  tab = open_tab("/")
  searches = invent(1)
  expect tab.texts(css(".route-share")) == Destination.all.map(
    route => plain.headline_figures(plain.within(searches, [route], 0, 59))[0]
  )
}

test "a cell is shaded by the checkouts of the days around it" {
  tab = open_tab("/")
  searches = invent(1)
  for (route, day, first, last) in [
    (Destination.new_york, 0, 0, 1),
    (Destination.miami, 20, 18, 22),
    (Destination.lisbon, 59, 55, 59),
  ] {
    cell = map_cell(".stale-map", route.route(), day)
    pool = plain.within(searches, [route], first, last)
    (rises, checkouts) = (plain.rises(pool), plain.changes(pool).size)
    expect tab.attribute(cell, "data-tip")
      == "{route.city}, {first}–{last} days out: {rises} of {checkouts.with_commas()} checkouts met a rise"
    shade = [0.03, 0.06, 0.12, 0.2, 0.3].count(least => F64(rises) / F64(checkouts) >= least)
    expect tab.attribute(cell, "data-shade") == "{shade}"
  }
}

test "the bars count the rises on the picked routes" {
  tab = open_tab("/")
  tab.click("Chicago")
  searches = invent(1)
  counts = List.filled_by(60, day => plain.rises(plain.within(searches, [:chicago], day, day)))
  expect tab.attribute(css(".rises-by-day div:nth-child(6)"), "data-tip")
    == "5 days out: {counts[5]} rises"
  style = tab.attribute(css(".rises-by-day div:nth-child(6) i"), "style") else ""
  expect style.contains("height: {100 * counts[5] / (counts.max() else 0)}%")
}

test "the worst week is one click away, and then has the share that its button gave" {
  tab = open_tab("/")
  searches = invent(1)
  var worst: (F64, Text, Text) = (0.0, "", "")
  for route in Destination.all {
    on_route = plain.within(searches, [route], 0, 59)
    for first in 0..54 {
      week = plain.within(on_route, [route], first, first + 6)
      share = F64(plain.rises(week)) / F64(plain.changes(week).size)
      if share > worst.0 {
        worst =
          (share, "{route.city}, {first}–{first + 6} days out", plain.headline_figures(week)[0])
      }
    }
  }

  (_, place, figure) = worst
  expect tab.texts(css(".hot-spots button"))[0] == "{place} {figure}"
  tab.click("London")
  tab.click(css(".hot-spots button:first-of-type"))
  expect tab.texts(css(".focus-bar p")) == [place]
  expect tab.texts(css(".summary .figure"))[0] == figure
}

test "worst weeks that tie go by route and then by day, and 99 checkouts are too few" {
  rows = [
    ("SFO-SEA", 30, 25, 75),
    ("MIA-BOS", 10, 25, 75),
    ("JFK-LAX", 59, 25, 75),
    ("ATL-ORD", 3, 25, 75),
    ("LAX-JFK", 10, 50, 49),
  ].flat_map(((route, day, rises, held)) => {
    checkout_rows(rises, "230", day, route: route) + checkout_rows(held, "200", day, route: route)
  })

  tab = open_tab("/")
  open_log(tab, log_of(rows))
  expect tab.texts(css(".hot-spots button")) == [
    "ATL-ORD, 0–6 days out 25.0%",
    "JFK-LAX, 53–59 days out 25.0%",
    "MIA-BOS, 4–10 days out 25.0%",
  ]
}

test "a log that's too thin for worst weeks says so" {
  tab = open_tab("/")
  open_log(tab, log_of(small_rows))
  expect tab.texts(css(".hot-spots"))
    == ["There are no worst weeks, since none has both a rise and 100 checkouts on one route."]
}

// Each route's name and figure are level with its row of cells, and clear of it.
fn expect_rows_line_up(tab: BrowserTab, map: Str, routes: Int) {
  rows = tab.bounding_boxes(css("{map} .fare-grid i:nth-child(60n + 1)"))
  names = tab.bounding_boxes(css("{map} .map-routes b"))
  figures = tab.bounding_boxes(css("{map} .map-figures span"))
  grid = tab.bounding_box(css("{map} .fare-grid"))
  expect (rows.size, names.size, figures.size) == (routes, routes, routes)
  expect grid.width >= 120.0
  for i, row in rows {
    for box in [names[i], figures[i]] {
      expect row.y <= box.y and box.y + box.height <= row.y + row.height
      expect not box.overlaps(grid)
    }
  }
}

test "any number of routes fits the maps, and can be brushed and picked" {
  set_time_limit(180s)
  routes = each(1, 11, 50)
  tab = open_tab("/")
  open_log(tab, log_of(rows_for_routes(routes) + ["bad"]), name: "{"long".repeat(30)}.csv")
  last = route_code(routes - 1)
  for width in [320, 800, 1280] {
    tab.resize(width, 700)
    tab.click(last)
    tab.finger_down(map_cell(".stale-map", routes - 1, 10), 1.0, 10.0)
    tab.finger_move(map_cell(".stale-map", routes - 1, 40), 1.0, 10.0)
    tab.finger_up()
    expect tab.texts(css(".focus-bar p")) == ["{last}, 10–40 days out"]
    expect tab.texts(css(".route-share")).last() == "unknown"
    expect not tab.overflows_horizontally(css("html, .route"))
    for map in [".stale-map", ".plan-map"] { expect_rows_line_up(tab, map, routes) }

    tab.click("Show everything")
  }
}

test "halfway down a long map, the days and the curves are still in view" {
  tab = open_tab("/")
  open_log(tab, log_of(rows_for_routes(50)))
  tab.resize(1280, 800)
  tab.scroll_by(route_code(0), 0.0, 700.0)
  expect tab.bounding_box(route_code(0)).y < 0.0 and tab.bounding_box(route_code(49)).y > 800.0
  for part in [".stale-map .day-axis", ".day-slider", ".curves"] {
    box = tab.bounding_box(css(part))
    expect box.y >= 0.0 and box.y + box.height <= 801.0
  }
}
