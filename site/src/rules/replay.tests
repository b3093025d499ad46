import ./checks { checks_to_rank }
import ./destinations { invented_routes }
import ./invent { invent, invented_dates }
import ./plan { Plan, Ranking }
import ./risk { risks }
import ./survey { Survey }
import ./worth { in_surprises }

test "a plan with no checks replays the searches as they were" {
  intervals = Plan(Ranking([]), 0).intervals()
  expect Trial { seed: 3, focus: Focus {}, intervals }.run() == tally(invent(3))
}

// The replay uses the market's hidden truth, which the estimate never sees.
test "the estimate of surprises avoided is within 6% of what a replay finds" {
  set_time_limit(120s)
  seed = each(1..=4)
  searches = invent(seed)
  by_fare = risks(Survey(searches), invented_dates)
  ranking = Ranking(checks_to_rank(by_fare, invented_dates, :no_minimum, invented_routes.size))
  for budget in [100, 600, 3000] {
    plan = Plan(ranking, budget)
    after = Trial { seed, focus: Focus {}, intervals: plan.intervals() }.run()
    avoided = F64(tally(searches).rises - after.rises) / F64(invented_dates)
    expect in_surprises(plan.worth.sum(), invented_dates).is_near(avoided, 0.06 * avoided)
  }
}
