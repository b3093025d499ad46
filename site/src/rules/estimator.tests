import ./checks { Check }
import ./network { fare_id }
import ./samples { london, moved }

// Only London's 9 to 11 days out are known.
fn over_days(days: [Int]) -> Estimator {
  Estimator(Survey([moved(30)]), days.map(day => fare_id(london, day)), 28)
}

// A million parts are one surprise.
const useful = Check { fare: fare_id(london, 10), nth: 1, worth: 3_000_000 }
const required = Check { fare: fare_id(london, 0), nth: 1, worth: 0, is_required: true }

test "the figures are in surprises, and the even spread is over the known fares" {
  estimator = over_days([0, 9, 10])
  expect (estimator.known_fares, estimator.unknown_fares) == (2, 1)
  expect estimator.avoided(Ranking([useful]), 1) == 3.0
  expect estimator.avoided_evenly(Ranking([useful]), 1) == 1.5
  expect estimator.minimum_cost(Plan(Ranking([useful, required]), 1), Ranking([useful])) == 3.0
}

test "with no known fare, the only figure is that a plan with no checks costs nothing" {
  (estimator, ranking) = (over_days([0]), Ranking([required]))
  expect estimator.avoided(ranking, 1) is none
  expect estimator.avoided_evenly(ranking, 1) is none
  expect estimator.minimum_cost(Plan(ranking, 1), Ranking([])) is none
  expect estimator.minimum_cost(Plan(ranking, 0), Ranking([])) == 0.0
  expect estimator.outlook(Plan(ranking, 0), ranking, 1) == :unknown
}

fn outlook_for(checks: [Check], budget: Size) -> Outlook {
  over_days([0, 10]).outlook(Plan(Ranking(checks), budget), Ranking(checks), 1)
}

test "the outlook gives what the next check would avoid, or why that's nothing" {
  expect outlook_for([], 0) == :no_rises(1)
  expect outlook_for([required], 0) == :no_rises(1)
  expect outlook_for([useful, required], 0) == :minimum_comes_first
  expect outlook_for([useful, required], 1) == :gain(3.0)
  expect outlook_for([useful, required], 2) == :already_hourly
}
