// The plan's figures for the fares in focus. Rankings and plans count in worths, and this gives the
// surprises a day that the page shows.
import ./network { FareId }
import ./plan { Plan, Ranking }
import ./search { DateCount }
import ./survey { Survey, pooled_checkouts }
import ./worth { in_surprises }

pub type Estimator {
  pub readonly known_fares: Size,
  pub readonly unknown_fares: Size,
  dates: DateCount,
}

pub fn Estimator.new(counted: Survey, fares: [FareId], dates: DateCount) -> Estimator {
  claim result.unknown_fares == fares.count(fare => pooled_checkouts(counted.searches, fare) == 0)
  claim result.known_fares + result.unknown_fares == fares.size

  unknown_fares = counted.count_unknown(fares)
  Estimator { known_fares: fares.size - unknown_fares, unknown_fares, dates }
}

pub fn Estimator.is_known(self) -> Bool { @known_fares > 0 }

// An estimate leaves out the unknown fares, and is none if that leaves nothing to work it out from.
fn Estimator.if_known(self, worth: pure fn() -> Int) -> F64? {
  if @is_known() { in_surprises(worth(), @dates) } else { none }
}

pub fn Estimator.avoided(self, ranking: Ranking, budget: Size) -> F64? {
  @if_known(() => ranking.worth_of_best(budget))
}

// The budget is shared among just the known fares. A check on an unknown one would count as
// avoiding nothing, which would flatter the plan.
pub fn Estimator.avoided_evenly(self, ranking: Ranking, budget: Size) -> F64? {
  @if_known(() => ranking.worth_spread_evenly(budget, @known_fares))
}

// How many fewer surprises the plan avoids than it would with no minimum. A plan with no checks is
// the same plan either way, even if its fares are unknown.
pub fn Estimator.minimum_cost(self, plan: Plan, without_minimum: Ranking) -> F64? {
  if plan.checks_used() == 0 { return 0.0 }
  @if_known(() => without_minimum.worth_of_best(plan.budget) - plan.worth.sum())
}

// What more checks would avoid, or why that's nothing.
pub type Outlook =
  | unknown
  | no_rises(unknown_fares: Size)
  | gain(surprises: F64)
  | minimum_comes_first
  | already_hourly

pub fn Estimator.outlook(self, plan: Plan, ranking: Ranking, more_checks: Size) -> Outlook {
  used = plan.checks_used()
  gain = @if_known(() => ranking.worth_of_best(used + more_checks) - plan.worth.sum())
    else return :unknown

  if gain > 0.0 { return :gain(gain) }
  if ranking.checks.all(check => check.worth == 0) { return :no_rises(@unknown_fares) }
  if used < ranking.required() { :minimum_comes_first } else { :already_hourly }
}
