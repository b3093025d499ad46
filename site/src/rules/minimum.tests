import ./checks { checks_to_rank }
import ./focus { Days, Focus }
import ./network { DaysOut, Route, fare_count, fare_id }
import ./plan { Plan, Ranking, interval_for }
import ./risk { Risk }
import ./worth { in_surprises }

expect Minimum.all.map(minimum => interval_for(minimum.checks))
  == [24, 12, 8, 6, 4, 2, 1].map(hours => 60 * hours)

// Only the fares that are given have any rises, each out of 300 checkouts.
fn risks_of(rises: [(Route, DaysOut, Int)]) -> List<Risk> {
  var by_fare = List.filled(fare_count, Risk(0, 0, 3, 28))
  for (route, day, count) in rises { by_fare[fare_id(route, day)] = Risk(count, 300, 3, 28) }
  by_fare
}

// The first five days of each of two routes, where the worst fare isn't a last-minute one.
fn sample_checks(minimum: Minimum, budget: Size, focus: Focus = Focus {}) -> List<Size> {
  by_fare = risks_of([(0, 1, 20), (0, 3, 200), (1, 2, 40)])
  plan = Plan(Ranking(checks_to_rank(by_fare, 28, minimum, 2)).within(focus), budget)
  shown = plan.checks[..5] + plan.checks[60..65]
  expect shown.sum() == plan.checks.sum()
  shown
}

test "the minimum comes first, with or without rises, and the rest goes where it avoids most" {
  expect sample_checks(:eight_hours, 12) == [2, 2, 2, 0, 0, 2, 2, 2, 0, 0]
  expect sample_checks(:eight_hours, 15) == [2, 2, 2, 3, 0, 2, 2, 2, 0, 0]
  expect sample_checks(:eight_hours, 9999) == [2, 23, 2, 23, 0, 2, 2, 23, 0, 0]
}

test "only the last-minute fares in focus get the minimum" {
  focus = Focus { picked: [0], days: Days { first: 2, last: 3 } }
  expect sample_checks(:four_hours, 6, focus: focus) == [0, 0, 5, 1, 0, 0, 0, 0, 0, 0]
}

test "a budget that can't cover the minimum is shared evenly, with the odd checks to the worst" {
  expect sample_checks(:four_hours, 0) == [0, 0, 0, 0, 0, 0, 0, 0, 0, 0]
  expect sample_checks(:four_hours, 1) == [0, 0, 0, 0, 0, 0, 0, 1, 0, 0]
  expect sample_checks(:four_hours, 14) == [2, 3, 2, 0, 0, 2, 2, 3, 0, 0]
  expect sample_checks(:four_hours, 29) == [5, 5, 5, 0, 0, 5, 4, 5, 0, 0]
}

type SpareChecks = Int where 0 <= it <= 12

test "no other split that meets the minimum avoids more, and none beats having no minimum" (
  a: u8,
  b: u8,
  c: u8,
  minimum: Minimum,
  spare: SpareChecks,
) {
  // The first two fares are last-minute ones.
  by_fare = risks_of([(0, 1, a), (0, 2, b), (0, 3, c)])
  budget = 2 * minimum.checks + spare
  var least_left = F64.infinity()
  for x in minimum.checks..=23 {
    for y in minimum.checks..=min(budget - x, 23) {
      left = by_fare[1].surprises_with(x)
        + by_fare[2].surprises_with(y)
        + by_fare[3].surprises_with(budget - x - y)
      least_left = min(least_left, left)
    }
  }

  focus = Focus { days: Days { first: 1, last: 3 } }
  plan = Plan(Ranking(checks_to_rank(by_fare, 28, minimum, 1)).within(focus), budget)

  // Each of up to 58 checks is rounded to the nearest millionth.
  expect in_surprises(plan.worth.sum(), 28)
    .is_near(by_fare.sum(risk => risk.surprises) - least_left, 0.00003)
  expect plan.worth.sum()
    <= Ranking(checks_to_rank(by_fare, 28, :no_minimum, 1)).worth_of_best(budget)
}
