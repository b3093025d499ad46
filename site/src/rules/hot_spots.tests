import ./samples { denver, left, lisbon, london, miami, moved }
import ./search { Search }

fn rises_and_others(
  route: Route,
  day: Int,
  rises: Int,
  others: Int,
  dollars: Int = 0,
) -> List<Search> {
  List.filled(rises, moved(20, route: route, days_out: day))
    + List.filled(others, moved(dollars, route: route, days_out: day))
}

test "weeks are ranked by their share of rises, however many drops there were" {
  searches = rises_and_others(miami, 3, 50, 150)
    + rises_and_others(lisbon, 59, 40, 60, dollars: -90)
    + rises_and_others(denver, 9, 10, 90)
  expect hot_spots(Survey(searches), 2) == [
    HotSpot { route: lisbon, days: Days { first: 53, last: 59 }, share: 0.4 },
    HotSpot { route: miami, days: Days { first: 0, last: 6 }, share: 0.25 },
  ]
}

test "a week with few checkouts, or with no rises, isn't a hot spot" {
  searches = rises_and_others(london, 10, 99, 0)
    + List.filled(500, left())
    + rises_and_others(miami, 3, 0, 200)
  expect hot_spots(Survey(searches), 3).is_empty()
}
