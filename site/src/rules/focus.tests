import ./samples { denver, lisbon, london, miami }

test "every route is in focus until one is picked, and again once it's let go" {
  var focus = Focus {}
  expect focus.routes(10).size == 10
  focus.toggle(lisbon)
  focus.toggle(denver)
  expect focus.routes(10) == [denver, lisbon]
  focus.toggle(lisbon)
  focus.toggle(denver)
  expect focus.is_everything()
}

test "a range of days includes both of its ends" {
  focus = Focus { picked: [miami], days: Days { first: 7, last: 9 } }
  expect [6, 7, 9, 10].map(day => focus.has(miami, day)) == [false, true, true, false]
  expect not focus.has(london, 8)
  expect focus.fares(10) == [247, 248, 249]
  expect focus.days.size() == 3
}

test "the fares of a focus are those that it has, each once" (focus: Focus, routes: RouteCount) {
  expect focus.fares(routes)
    == List.filled_by(60 * routes, fare => fare).filter(fare => focus.has(fare / 60, fare % 60))
}
