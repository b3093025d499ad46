import ./samples { left, moved }

test "a rise and an equal drop are both counted in full" {
  total = tally([moved(40), moved(-40), moved(15, is_booked: true), moved(0, is_booked: true)])
  expect total == Tally { rises: 2, drops: 1, held: 1, booked: 2, cents_up: 5500, cents_down: 4000 }
}

test "unknown quotes don't dilute the share of rises" {
  expect tally([moved(40), moved(0)]).rise_share() == 0.5
  expect tally([moved(40), left(), moved(0), left()]).rise_share() == 0.5
}

test "with no checkouts the share is unknown, and not zero" {
  expect tally([]).rise_share() is none
  expect tally([left(), left()]).rise_share() is none
}

test "a whole percent is rounded down, and is out of the checkouts alone" {
  expect Tally { rises: 3, drops: 50, held: 47, unknown: 900 }.rise_percent() == 3
  expect Tally { rises: 3, drops: 50, held: 48 }.rise_percent() == 2
  expect Tally { held: 1 }.rise_percent() == 0
  expect Tally { unknown: 5 }.rise_percent() is none
}

test "groups hold their own searches" {
  searches = [
    moved(5, days_out: 0),
    left(days_out: 2),
    moved(-7, days_out: 2),
    moved(9, days_out: 3),
  ]
  expect tally_groups(searches, 3, search => search.days_out) == [
    Tally { rises: 1, cents_up: 500 },
    Tally {},
    Tally { drops: 1, unknown: 1, cents_down: 700 },
  ]
}

test "combining tallies is the same as counting their searches together" (
  a: List<Search>,
  b: List<Search>,
) {
  expect combine([tally(a), tally(b)]) == tally(a + b)
}
