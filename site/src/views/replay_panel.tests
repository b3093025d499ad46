import test_tabs { css, open_tab }
import ../page_helpers { minimum_field, text_of }
import ../plain
import ../plain_plan
import ../rules/invent { invent, invent_with_refreshes }

with test_tabs

test "a replay counts the rises and drops that are left in focus" {
  tab = open_tab("/")
  tab.click("New York")
  tab.type("Price checks a day", "40")
  tab.click("Replay with this plan")

  // New York's fares come first in the list of intervals.
  fares = plain_plan.spend(plain_plan.fares(invent(1), [:new_york], 0, 59), 40)
  intervals = fares.map(it => 1440.ceil_div(it.checks + 1)) + List.filled(540, 1440)
  before = plain.changes(plain.within(invent(1), [:new_york], 0, 59))
  after = plain.changes(plain.within(invent_with_refreshes(1, intervals), [:new_york], 0, 59))
  counts = [
    before.count(it => it > 0),
    after.count(it => it > 0),
    before.count(it => it < 0),
    after.count(it => it < 0),
  ]
  expect tab.texts(css(".replay .count")) == counts.map(count => count.with_commas())
  expect tab.attribute(css(".comparison.rose .track:last-of-type i"), "style")
    == "width: {100 * counts[1] / counts[0]}%;"

  (avoided, estimate) = (F64(counts[0] - counts[1]) / 28.0, fares.sum(it => it.avoided()))
  expect tab.is_visible(
    "The replay avoided {avoided.to_fixed(1)} surprises a day. The estimate was {estimate.to_fixed(1)}."
  )
}

test "a replay is put away when its budget, its focus or its searches change" {
  tab = open_tab("/")
  for change in ["budget", "Miami", "Invent new searches"] {
    tab.click("Replay with this plan")
    expect tab.texts(css(".replay .count"))[1] != "?"
    if change == "budget" { tab.type("Price checks a day", "601") } else { tab.click(change) }
    expect tab.texts(css(".replay .count"))[1] == "?"
  }
}

test "a replay comes back with the plan that it tested" {
  tab = open_tab("/")
  tab.click("Replay with this plan")
  tab.type("Price checks a day", "601")
  tab.type("Price checks a day", "600")
  expect tab.texts(css(".replay .count")) == ["4,498", "1,356", "1,987", "707"]
  expect text_of(tab, ".verdict")
    == "The replay avoided 112.2 surprises a day. The estimate was 112.6."
}

test "a replay follows the minimum" {
  tab = open_tab("/")
  tab.click("New York")
  tab.type("Price checks a day", "40")
  tab.type(minimum_field, "2 hours")
  tab.click("Replay with this plan")

  fares = plain_plan.spend_with_minimum(plain_plan.fares(invent(1), [:new_york], 0, 59), 40, 2)
  intervals = fares.map(it => 1440.ceil_div(it.checks + 1)) + List.filled(540, 1440)
  after = plain.within(invent_with_refreshes(1, intervals), [:new_york], 0, 59)
  expect intervals[..3] == [120, 120, 120]
  expect tab.texts(css(".replay .count"))[1] == plain.rises(after).with_commas()
}
