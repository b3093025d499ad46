import test_tabs { BrowserTab, css, open_tab, role, wait }
import ../page_helpers { curve_area, focus_on_days, focus_on_fare, open_log, text_of }
import ../plain
import ../rules/invent { invent }
import ../rules/destinations { Destination }
import ../rules/sample_logs { checkout_rows, log_of }
import ../rules/search { Search }

with test_tabs

// Reads a point's height against the chart's axis, as a person would.
fn percent_at(tab: BrowserTab, panel: Str, point: Str) -> F64 {
  top = tab.texts(css("{panel} .y-tick")).last()?.replace("%", "").to_float() else panic("no axis")
  y = tab.attribute(css("{panel} {point}"), "cy")?.to_float() else panic("no point")
  curve_area.height_at(y) * top
}

fn open_on_chicago() -> (BrowserTab, List<Search>) {
  tab = open_tab("/")
  tab.click("Chicago")
  focus_on_days(tab, 0, 20)
  (tab, plain.within(invent(1), [:chicago], 0, 20))
}

test "the age curves plot the rises and the drops of the searches in focus" {
  (tab, searches) = open_on_chicago()
  var shares = List<Text>()
  for band in 0..8 {
    moves = plain.changes(searches.filter(it => band * 180 <= it.quote_age < (band + 1) * 180))
    var parts = List<Text>()
    for (tone, count) in [
      ("rose", moves.count(it => it > 0)),
      ("dropped", moves.count(it => it < 0)),
    ] {
      point = ".curve.{tone} circle:nth-of-type({band + 1})"
      share = plain.percent_of(count, moves.size)
      expect percent_at(tab, ".age-panel", point)
        .is_near(100.0 * F64(count) / F64(moves.size), 0.05)
      parts.push("{count} of {moves.size} {tone} ({share})")
      if tone == "rose" { shares.push(share) }
    }

    expect tab.attribute(css(".age-panel .slice:nth-of-type({band + 1})"), "data-tip")
      == "{band * 3}–{band * 3 + 3} hours old: {parts.join(", and ")}"
  }

  expect tab.texts(css(".age-panel .finding")) == [
    "Share of checkouts that met a rise: {shares[0]} in a quote's first 3 hours, and {shares[7]} in its last 3.",
  ]
}

const dollar_groups = [
  (-999, -26), (-25, -1), (0, 0), (1, 15), (16, 30), (31, 60), (61, 100), (101, 999),
]

// How many booked, and how many checked out, where the fare moved by this many dollars.
fn bookings(searches: [Search], least: Int, most: Int) -> (Int, Int) {
  group =
    searches.filter(it => plain.changes([it]).any(cents => least * 100 <= cents <= most * 100))
  (group.count(it => it.checkout?.is_booked == true), group.size)
}

test "the reaction curve plots who booked, by how the fare moved" {
  (tab, searches) = open_on_chicago()
  for i, (least, most) in dollar_groups {
    (booked, size) = bookings(searches, least, most)
    plotted = percent_at(tab, ".reaction-panel", "circle:nth-of-type({i + 1})")
    expect plotted.is_near(100.0 * F64(booked) / F64(size), 0.05)
    tip = tab.attribute(css(".reaction-panel .slice:nth-of-type({i + 1})"), "data-tip") else ""
    expect tip.ends_with(
      ": {booked.with_commas()} of {size.with_commas()} booked ({plain.percent_of(booked, size)})"
    )
  }

  (held, rose) = (bookings(searches, 0, 0), bookings(searches, 1, 999))
  expect tab.texts(css(".reaction-panel .finding")) == [
    "Share who booked: {plain.percent_of(held.0, held.1)} when the fare held, and {plain.percent_of(rose.0, rose.1)} when it rose.",
  ]
}

test "one cent takes a checkout into the reaction curve's next group" {
  booked = ["174.99", "215", "300"].map(price => "2027-01-04,JFK-LAX,0,600,200,{price},,,,yes")
  left = ["175", "215.01", "300.01"].flat_map(price => checkout_rows(1, price, 0))
  tab = open_tab("/")
  open_log(tab, log_of(booked + left))
  groups = ["1 of 1", "0 of 1", "0 of 0", "1 of 1", "0 of 1", "0 of 0", "1 of 1", "0 of 1"]
  for i, group in groups {
    tip = tab.attribute(css(".reaction-panel .slice:nth-of-type({i + 1})"), "data-tip") else ""
    expect tip.contains(": {group} booked")
  }

  expect text_of(tab, ".reaction-panel .finding")
    == "Share who booked: unknown when the fare held, and 50.0% when it rose."
}

test "the curves for all the searches stay behind those in focus" {
  tab = open_tab("/")
  expect tab.count(css(".ghost-line")) == 0
  overall = tab.attribute(css(".reaction-panel .line"), "d")
  overall_rises = tab.attribute(css(".age-panel .rose .line"), "d")

  // Orlando's fares are calm, so the age chart keeps its scale.
  tab.click("Orlando")
  expect tab.attribute(css(".age-panel .ghost-line"), "d") == overall_rises
  expect tab.count(css(".ghost-line")) == 2
  expect tab.attribute(css(".reaction-panel .ghost-line"), "d") == overall
  expect tab.attribute(css(".reaction-panel .line"), "d") != overall
}

test "where no checkout met a rise, the reaction to one is unknown" {
  tab = open_tab("/")
  focus_on_fare(tab, "Seattle", 58)
  expect plain.rises(plain.within(invent(1), [:seattle], 58, 58)) == 0
  expect tab.has_text(css(".reaction-panel .finding"), "unknown when it rose")
  expect tab.count(css(".reaction-panel circle.rose")) == 0
}

fn tooltip(tab: BrowserTab) -> Text {
  wait(300ms)
  tab.texts(role(:tooltip)).join("")
}

// The tooltip that someone gets by resting the mouse on a point, whatever is drawn over it.
fn tooltip_at(tab: BrowserTab, panel: Str, point: Str) -> Text {
  [x, y] = ["cx", "cy"].filter_map(name => tab.attribute(css("{panel} {point}"), name)?.to_float())
    else panic("no point")
  tab.hover(css("{panel} h2"))
  wait(300ms)
  tab.point_at(css("{panel} svg"), x, y)
  tooltip(tab)
}

test "a point that's close under another still gives its figures" {
  tab = open_tab("/")
  moves = plain.changes(invent(1).filter(it => it.quote_age < 180))
  expect tooltip_at(tab, ".age-panel", ".curve.dropped circle:nth-of-type(1)")
    .contains("{moves.count(it => it < 0)} of {moves.size.with_commas()} dropped")
}

test "Tab goes on from the days to the figures of the first point" {
  tab = open_tab("/")
  tab.press_in("Most days out", "tab")
  expect tooltip(tab).starts_with("0–3 hours old")
}

// The curves are far apart for all the searches, cross for Chicago, and coincide for Seattle.
test "every point gives its own figures, to the mouse and to the keyboard" {
  set_time_limit(120s)
  (routes, first, last): (List<Destination>, Int, Int) =
    each(([], 0, 59), ([:chicago], 3, 6), ([:seattle], 50, 51))
  tab = open_tab("/")
  for route in routes { tab.click(route.city) }
  focus_on_days(tab, first, last)
  searches =
    plain.within(invent(1), if routes.is_empty() { Destination.all } else { routes }, first, last)

  var by_keyboard = List<Text>()
  tab.press_in("Most days out", "tab")
  while not tab.is_focused("Price checks a day") {
    by_keyboard.push(tooltip(tab))
    tab.press("tab")
  }

  for (panel, points, figures) in [
    (".age-panel", ".rose circle", age_figures(searches, "rose", cents => cents > 0)),
    (".age-panel", ".dropped circle", age_figures(searches, "dropped", cents => cents < 0)),
    (".reaction-panel", "circle", booking_figures(searches)),
  ] {
    expect tab.count(css("{panel} {points}")) == figures.size
    for i, figure in figures {
      by_mouse = tooltip_at(tab, panel, "{points}:nth-of-type({i + 1})")
      expect by_mouse.contains(figure)
      expect by_keyboard.has(by_mouse)
    }
  }
}

// These two give the figures of each point that has checkouts, from left to right.
fn age_figures(searches: [Search], verb: Str, counts: fn(Int) -> Bool) -> List<Text> {
  List
    .filled_by(8, band => plain.changes(searches.filter(it => it.quote_age / 180 == band)))
    .filter(moves => not moves.is_empty())
    .map(moves => " {moves.count(counts).with_commas()} of {moves.size.with_commas()} {verb}")
}

fn booking_figures(searches: [Search]) -> List<Text> {
  dollar_groups
    .map(((least, most)) => bookings(searches, least, most))
    .filter(((_, size)) => size > 0)
    .map(((booked, size)) => " {booked.with_commas()} of {size.with_commas()} booked")
}
