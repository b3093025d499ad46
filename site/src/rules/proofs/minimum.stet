// What a minimum promises, all the way from the fares' risks to their intervals.
import ../checks { Check, stays_hourly, checks_to_rank }
import ../focus { Focus }
import ../minimum { Minimum }
import ../network { DaysOut, FareId, Route, RouteCount, day_of, fare_count, fare_id, route_of }
import ../plan { Plan, Ranking, spaces_evenly }
import ../risk { Risk }
import ../search { DateCount }

table promised_hours(minimum: Minimum) -> Int {
  :no_minimum   => 24
  :twelve_hours => 12
  :eight_hours  => 8
  :six_hours    => 6
  :four_hours   => 4
  :two_hours    => 2
  :one_hour     => 1
}

// Whatever its risk, a last-minute fare waits no longer than was chosen, if the budget allows.
// Planning only fails to return for an estimate that isn't finite, or a sum that overflows.
pub proof fn last_minute_fares_are_fresh(
  by_fare: [Risk],
  dates: DateCount,
  minimum: Minimum,
  route_count: RouteCount,
  focus: Focus,
  budget: Size,
  route: Route,
  day: DaysOut,
) {
  require by_fare.size == fare_count
  require route < route_count, focus.has(route, day), day <= 2
  claim if checks_to_rank(by_fare, dates, minimum, route_count) returns listed {
    ranking = Ranking(listed).within(focus)
    if budget >= ranking.required() {
      if Plan(ranking, budget) returns plan {
        plan.intervals()[fare_id(route, day)] <= 60 * promised_hours(minimum)
      }
    }
  }

  fare = fare_id(route, day)
  last_minute_fares_are_owed(minimum, route_count, route, day)
  if checks_to_rank(by_fare, dates, minimum, route_count) returns listed {
    ranking_keeps_required_checks(listed, focus, fare)
    ranking = Ranking(listed).within(focus)
    if budget >= ranking.required() {
      required_checks_are_bought(ranking, budget, fare)
      if Plan(ranking, budget) returns plan { enough_checks_keep_the_promise(plan, minimum, fare) }
    }
  }
}

spec fn required_for(checks: [Check], fare: FareId) -> Int {
  checks.count(check => check.fare == fare and check.is_required)
}

proof fn last_minute_fares_are_owed(
  minimum: Minimum,
  route_count: RouteCount,
  route: Route,
  day: DaysOut,
) {
  require route < route_count, day <= 2
  claim minimum.checks_for(fare_id(route, day), route_count) == minimum.checks
}

proof fn ranking_keeps_required_checks(checks: [Check], focus: Focus, fare: FareId) {
  require stays_hourly(checks), focus.has(route_of(fare), day_of(fare))
  claim required_for(Ranking(checks).within(focus).checks, fare) == required_for(checks, fare)
}

proof fn enough_checks_keep_the_promise(plan: Plan, minimum: Minimum, fare: FareId) {
  require plan.checks[fare] >= minimum.checks
  claim plan.intervals()[fare] <= 60 * promised_hours(minimum)
}

proof fn required_checks_are_bought(ranking: Ranking, budget: Size, fare: FareId) {
  require budget >= ranking.required()
  claim ranking.best(budget).count(check => check.fare == fare)
    >= required_for(ranking.checks, fare)

  bought = ranking.best(budget)
  passed_over = ranking.checks[bought.size..]

  // If a required check were passed over, all that were bought would be required too, which is more
  // than there are.
  if passed_over.any(check => check.is_required) {
    prove every check in bought { check.is_required }
    prove bought.count(check => check.is_required) == budget
    prove passed_over.count(check => check.is_required) > 0
  }
}
