import test_tabs { css, open_tab }
import ../plain
import ../rules/invent { invent }

with test_tabs

test "the summary counts rises, drops and unknown quotes apart" {
  tab = open_tab("/")
  searches = invent(1)
  expect tab.texts(css(".summary .figure")) == plain.headline_figures(searches)

  moves = plain.changes(searches)
  (rises, drops) = (moves.filter(cents => cents > 0), moves.filter(cents => cents < 0))
  mean_rise = (F64(rises.sum()) / F64(100 * rises.size)).to_fixed(0)
  mean_drop = (F64(-drops.sum()) / F64(100 * drops.size)).to_fixed(0)
  held = moves.size - rises.size - drops.size
  expect tab.texts(css(".summary .detail")) == [
    "{rises.size.with_commas()} checkouts, up ${mean_rise} on average",
    "{drops.size.with_commas()} checkouts, down ${mean_drop} on average",
    "{held.with_commas()} of {moves.size.with_commas()} checkouts",
    "of {searches.size.with_commas()} searches never reached checkout",
  ]

  unknown = searches.size - moves.size
  for (kind, count) in [
    ("rose", rises.size),
    ("dropped", drops.size),
    ("held", held),
    ("unknown", unknown),
  ] {
    expect tab.attribute(css(".split-bar .{kind}"), "style") == "flex-grow: {count};"
  }
}
