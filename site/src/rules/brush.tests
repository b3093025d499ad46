fn days(first: DaysOut, last: DaysOut) -> Days { Days { first, last } }

test "a new range can be drawn in either direction" {
  expect Drag(all_days, 10).days_at(20) == days(10, 20)
  expect Drag(all_days, 10).days_at(3) == days(3, 10)
  expect Drag(all_days, 0).days_at(6) == days(0, 6)
  expect Drag(days(30, 40), 10).days_at(10) == days(10, 10)
}

test "an end can be pulled, even past the other end" {
  expect Drag(days(10, 20), 20).days_at(25) == days(10, 25)
  expect Drag(days(10, 20), 10).days_at(25) == days(20, 25)
}

test "a range slides as far as the edges" {
  drag = Drag(days(10, 20), 15)
  expect [18, 0, 59].map(day => drag.days_at(day)) == [days(13, 23), days(0, 10), days(49, 59)]
}

test "each day has an equal slice of the map" {
  expect [-40.0, 0.0, 9.9, 10.0, 599.0, 900.0].map(x => day_under(x, 600.0)) == [0, 0, 0, 1, 59, 59]
}
