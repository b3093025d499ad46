import ./tally { tally }

test "a seed gives the same searches again, and another seed gives others" {
  expect invent(1) == invent(1)
  expect invent(1) != invent(2)
}

test "the searches have every outcome, and extras that could be taken for a jump" {
  searches = invent(1)
  total = tally(searches)
  expect 111_900 <= total.searches() <= 112_100
  expect total.unknown > total.held > total.rises > total.drops > 500
  held = searches.filter(search => search.outcome() == :held).filter_map(search => search.checkout)
  expect held.any(it => it.bags > 0) and held.any(it => it.seats > 0)
  expect held.any(it => it.exchange > 0) and held.any(it => it.exchange < 0)
}

test "quotes that are always fresh are never wrong, whatever is added to the bill" {
  total = tally(invent_with_refreshes(1, List.filled(invented_fares, 1)))
  expect (total.rises, total.drops) == (0, 0)
  expect total.checkouts() == tally(invent(1)).checkouts()
}
