import ./checks { checks_to_rank }
import ./focus { Days }
import ./network { most_routes }
import ./risk { Risk }
import ./samples { washington }
import ./worth { in_surprises }

fn sample() -> Ranking {
  Ranking([
    Check { fare: 0, nth: 1, worth: 40 },
    Check { fare: 0, nth: 2, worth: 10 },
    Check { fare: 1, nth: 1, worth: 90 },
    Check { fare: 1, nth: 2, worth: 30 },
    Check { fare: 61, nth: 1, worth: 20 },
  ])
}

test "a budget goes to the checks that avoid the most" {
  plan = Plan(sample(), 3)
  expect (plan.checks[0], plan.checks[1], plan.checks[61]) == (1, 2, 0)
  expect (plan.worth[0], plan.worth[1]) == (40, 120)
  expect plan.intervals()[..3] == [720, 480, 1440]
}

test "no budget buys nothing, and a huge one only what's useful" {
  expect Plan(sample(), 0).checks.sum() == 0
  expect Plan(sample(), 1_000_000).checks.sum() == 5
  expect Plan(Ranking([]), 10).checks.sum() == 0
}

test "a budget stays with the fares in focus" {
  plan = Plan(sample().within(Focus { picked: [washington], days: Days { first: 1, last: 5 } }), 3)
  expect plan.checks[61] == 1 and plan.checks.sum() == 1
}

test "an even spread gives every fare a check before any gets two" {
  expect [0, 1, 3, 4, 6, 60].map(budget => sample().worth_spread_evenly(budget, 3))
    == [0, 50, 150, 164, 190, 190]
}

test "an interval that doesn't divide the day is rounded up" {
  expect [0, 1, 6, 23].map(checks => interval_for(checks)) == [1440, 720, 206, 60]
}

fn plan_for(by_fare: [Risk], budget: Size) -> Plan {
  Plan(Ranking(checks_to_rank(by_fare, 28, :no_minimum, most_routes)), budget)
}

type SmallBudget = Int where 0 <= it <= 12

test "no other way of dividing a budget among three fares avoids more" (
  a: u8,
  b: u8,
  c: u8,
  budget: SmallBudget,
) {
  fares = [Risk(a, 300, 3, 28), Risk(b, 2000, 3, 28), Risk(c, 255, 5, 28)]
  var least_left = F64.infinity()
  for x in 0..=budget {
    for y in 0..=budget - x {
      left = fares[0].surprises_with(x)
        + fares[1].surprises_with(y)
        + fares[2].surprises_with(budget - x - y)
      least_left = min(least_left, left)
    }
  }

  avoided = in_surprises(plan_for(fares, budget).worth.sum(), 28)
  expect avoided.is_near(fares.sum(risk => risk.surprises) - least_left, 0.00001)
}

// A fare's checks are ranked one by one, so this would fail if a later one could be bought first.
test "each fare is credited with what its interval avoids, and is refreshed at most hourly" (
  counts: List<(u8, u8)>,
  budget: u8,
) {
  fares =
    counts.first_items(fare_count).map(((rises, others)) => Risk(rises, Int(rises) + others, 3, 28))
  plan = plan_for(fares, budget)
  intervals = plan.intervals()
  for fare, risk in fares {
    var made = 0
    while (made + 1) * intervals[fare] < 24 * 60 { made += 1 }
    expect intervals[fare] >= 60

    // Each of up to 23 checks is rounded to the nearest millionth.
    expect in_surprises(plan.worth[fare], 28)
      .is_near(risk.surprises - risk.surprises_with(made), 0.000012)
  }
}
