// Dividing a daily budget of price checks. One check prices one fare again.
import ./checks { Check, most_checks, stays_hourly }
import ./focus { Focus }
import ./network { day_of, fare_count, minutes_a_day, route_of }

// Required checks are bought in rounds, one for each fare, so a budget that can't cover them all is
// shared evenly. All the other checks are in one last round.
fn round_of(check: Check) -> Int {
  if check.is_required { min(check.nth, most_checks) } else { most_checks + 1 }
}

spec fn may_precede(a: Check, b: Check) -> Bool {
  round_of(a) < round_of(b) or (round_of(a) == round_of(b) and a.worth >= b.worth)
}

// The checks that could be made, round by round, with the most useful first in each.
pub type Ranking { pub readonly checks: List<Check> }
  claim every later in 0..@checks.size {
    every earlier in 0..later { may_precede(@checks[earlier], @checks[later]) }
  }
  claim stays_hourly(@checks)

pub fn Ranking.new(checks: [Check]) -> Ranking {
  proved require stays_hourly(checks)
  claim is_permutation(result.checks, checks)

  Ranking { checks: checks.sorted_by(check => (round_of(check), -check.worth)) }
}

pub fn Ranking.within(self, focus: Focus) -> Ranking {
  claim result.checks
    == @checks.filter(check => focus.has(route_of(check.fare), day_of(check.fare)))

  Ranking { checks: @checks.filter(check => focus.has(route_of(check.fare), day_of(check.fare))) }
}

// The least budget that meets the minimum.
pub fn Ranking.required(self) -> Size { @checks.count(check => check.is_required) }

// The checks that a budget buys.
pub fn Ranking.best(self, budget: Size) -> [Check] {
  claim result.size == min(budget, @checks.size) and result == @checks[..result.size]

  // No check is passed over for one that would avoid fewer surprises, unless that one is required.
  claim every bought in result {
    every passed_over in @checks[result.size..] {
      bought.is_required or (bought.worth >= passed_over.worth and not passed_over.is_required)
    }
  }

  // A budget that's short of the minimum buys nothing else, and no fare gets a round ahead.
  claim every bought in result {
    every passed_over in @checks[result.size..] {
      if passed_over.is_required {
        bought.is_required and min(bought.nth, most_checks) <= passed_over.nth
      }
    }
  }

  @checks.first_items(budget)
}

pub fn Ranking.worth_of_best(self, budget: Size) -> Int { @best(budget).sum(check => check.worth) }

// What the budget would be worth if this many fares all got an equal part of it. Where it doesn't
// divide exactly, this is the average over which fares get the odd checks, rounded up.
pub fn Ranking.worth_spread_evenly(self, budget: Size, fares: Int) -> Int {
  require fares > 0

  // However thinly a budget is spread, what it avoids isn't rounded away.
  claim if budget > 0 and @checks.any(check => check.nth == 1 and check.worth > 0) { result > 0 }

  (each_gets, odd_checks) = (budget / fares, budget % fares)
  whole_rounds = @checks.sum(check => if check.nth <= each_gets { check.worth } else { 0 })
  next_round = @checks.sum(check => if check.nth == each_gets + 1 { check.worth } else { 0 })
  whole_rounds + (next_round * odd_checks).ceil_div(fares)
}

// `checks` has each fare's checks a day, and `worth` has what they're worth together.
pub type Plan {
  pub readonly budget: Size,
  pub readonly checks: List<Size>,
  pub readonly worth: List<Int>,
}
  claim @checks.size == fare_count and @worth.size == fare_count
  claim @checks.sum() <= @budget
  claim every checks in @checks { checks <= most_checks }

pub fn Plan.new(ranking: Ranking, budget: Size) -> Plan {
  claim result.budget == budget

  // The whole budget is spent, unless the ranking's checks run out first.
  claim result.checks.sum() == min(budget, ranking.checks.size)
  claim every fare in 0..fare_count {
    result.checks[fare] == ranking.best(budget).count(check => check.fare == fare)
  }

  // A fare is credited with what its own checks avoid.
  claim every fare in 0..fare_count {
    result.worth[fare]
      == ranking.best(budget).sum(check => if check.fare == fare { check.worth } else { 0 })
  }

  claim result.worth.sum() == ranking.worth_of_best(budget)

  var checks = List<Size>.filled(fare_count, 0), worth = List.filled(fare_count, 0)
  for check in ranking.best(budget) {
    checks[check.fare] += 1
    worth[check.fare] += check.worth
  }

  Plan { budget, checks, worth }
}

pub fn Plan.checks_used(self) -> Int { @checks.sum() }

// The minutes between refreshes for each fare.
pub fn Plan.intervals(self) -> List<Int> {
  // Someone who follows these intervals all day stays within the budget.
  claim result.sum(minutes => checks_made(minutes)) <= @budget

  claim result.size == fare_count
  claim every fare, minutes in result { spaces_evenly(minutes, @checks[fare]) }

  // No fare is refreshed more than hourly, or less than daily.
  claim every minutes in result { 60 <= minutes <= 24 * 60 }

  @checks.map(checks => interval_for(checks))
}

// The checks made in a day by someone who waits this long after the daily reload and after each
// check. The one that would fall on the next reload isn't needed.
pub spec fn checks_made(minutes: Int) -> Int { (minutes_a_day - 1) / max(minutes, 1) }

// The interval makes just this many checks, and is less than a minute longer than the even spacing
// that the estimate assumes.
pub spec fn spaces_evenly(minutes: Int, checks: Int) -> Bool {
  checks_made(minutes) == checks and (minutes - 1) * (checks + 1) < minutes_a_day
}

// This rounds up, because a shorter interval would take one more check than was paid for.
pub fn interval_for(checks: Size) -> Int {
  claim 1 <= result <= minutes_a_day
  claim checks_made(result) <= checks
  claim if checks <= most_checks { spaces_evenly(result, checks) and result >= 60 }

  minutes_a_day.ceil_div(checks + 1)
}
