import ./samples { denver, left, miami, moved, orlando }

fn sample() -> Survey {
  Survey([
    moved(10, route: miami, days_out: 0),
    moved(20, route: miami, days_out: 1),
    moved(-5, route: miami, days_out: 2),
    moved(30, route: orlando, days_out: 59),
    left(route: denver, days_out: 1),
  ])
}

test "a pool stays on its own route, and within the days on sale" {
  expect sample().pooled(fare_id(miami, 0)) == Tally { rises: 2, cents_up: 3000 }
  expect sample().pooled(fare_id(orlando, 59)) == Tally { rises: 1, cents_up: 3000 }
  expect pool_around(30) == Days { first: 27, last: 33 }
}

test "a fare is unknown unless its pool has a checkout, whatever the fare did there" {
  expect [3, 4].map(day => sample().is_unknown(fare_id(miami, day))) == [false, true]
  expect sample().is_unknown(fare_id(denver, 1))
}

test "a day is counted over the picked routes" {
  expect sample().on_day(Focus {}, 1) == Tally { rises: 1, unknown: 1, cents_up: 2000 }
  expect sample().on_day(Focus { picked: [denver] }, 1) == Tally { unknown: 1 }
}

test "a span of days is counted as its own searches are" (
  searches: List<Search>,
  route: Route,
  days: Days,
) {
  expect Survey(searches).over(route, days)
    == tally.tally(Focus { picked: [route], days }.select(searches))
}
