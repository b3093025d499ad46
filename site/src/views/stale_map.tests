import test_tabs { css, open_tab, role }
import ../plain
import ../rules/destinations { Destination }
import ../rules/invent { invent }

with test_tabs

test "clicking routes narrows the figures, and clicking them again widens them" {
  tab = open_tab("/")
  searches = invent(1)
  expect tab.is_disabled("Show everything")
  tab.click("London")
  tab.click("Miami")
  expect tab.texts(css(".focus-bar p")) == ["Miami and London, any day"]
  expect tab.attribute("London", "aria-pressed") == "true"
  expect tab.texts(css(".summary .figure"))
    == plain.headline_figures(plain.within(searches, [:miami, :london], 0, 59))
  expect tab.count(css(".stale-map .shade.faded")) == 8 * 60

  tab.click("London")
  expect tab.texts(css(".summary .figure"))
    == plain.headline_figures(plain.within(searches, [:miami], 0, 59))
  tab.click("Show everything")
  expect tab.texts(css(".summary .figure")) == plain.headline_figures(searches)
  expect tab.attribute("Miami", "aria-pressed") == "false"
}

test "each route has its own share of rises" {
  tab = open_tab("/")
  searches = invent(1)
  expect tab.texts(css(".route-share")) == Destination.all.map(
    route => plain.headline_figures(plain.within(searches, [route], 0, 59))[0]
  )
}

test "a cell is shaded by the checkouts of the days around it" {
  tab = open_tab("/")
  searches = invent(1)
  for (route, day, first, last) in [
    (Destination.new_york, 0, 0, 1),
    (Destination.miami, 20, 18, 22),
    (Destination.lisbon, 59, 55, 59),
  ] {
    cell = css(".stale-map .fare-grid i:nth-child({Int(route) * 60 + day + 1})")
    pool = plain.within(searches, [route], first, last)
    (rises, checkouts) = (plain.rises(pool), plain.changes(pool).size)
    expect tab.attribute(cell, "data-tip")
      == "{route.city}, {first}–{last} days out: {rises} of {checkouts.with_commas()} checkouts met a rise"
    shade = [0.03, 0.06, 0.12, 0.2, 0.3].count(least => F64(rises) / F64(checkouts) >= least)
    expect tab.attribute(cell, "data-shade") == "{shade}"
  }
}

test "the bars count the rises on the picked routes" {
  tab = open_tab("/")
  tab.click("Chicago")
  searches = invent(1)
  counts = List.filled_by(60, day => plain.rises(plain.within(searches, [:chicago], day, day)))
  expect tab.attribute(css(".rises-by-day div:nth-child(6)"), "data-tip")
    == "5 days out: {counts[5]} rises"
  style = tab.attribute(css(".rises-by-day div:nth-child(6) i"), "style") else ""
  expect style.contains("height: {100 * counts[5] / (counts.max() else 0)}%")
}

test "the worst week is one click away, and its share is the one that was promised" {
  tab = open_tab("/")
  searches = invent(1)
  var worst: (F64, Text, Text) = (0.0, "", "")
  for route in Destination.all {
    on_route = plain.within(searches, [route], 0, 59)
    for first in 0..54 {
      week = plain.within(on_route, [route], first, first + 6)
      share = F64(plain.rises(week)) / F64(plain.changes(week).size)
      if share > worst.0 {
        worst =
          (share, "{route.city}, {first}–{first + 6} days out", plain.headline_figures(week)[0])
      }
    }
  }

  (_, place, figure) = worst
  expect tab.texts(css(".hot-spots button"))[0] == "{place} {figure}"
  tab.click("London")
  tab.click(css(".hot-spots button:first-of-type"))
  expect tab.texts(css(".focus-bar p")) == [place]
  expect tab.texts(css(".summary .figure"))[0] == figure
}
