// The state of the plan: the budget and the minimum, and how the checks are divided among the fares
// that are in focus.
import ./dashboard
import ./rules/budget { read_budget }
import ./rules/checks { useful_checks, wanted_checks }
import ./rules/minimum { Minimum, is_last_minute }
import ./rules/plan { Plan, Ranking, interval_for }
import ./rules/risk { risks }
import ./rules/worth { in_surprises }

pub var typed_budget = "600"
pub var minimum = Minimum.no_minimum

pub live budget = read_budget(@typed_budget)

// All the checks are ranked once, so brushing only has to filter them.
live all_risks = risks(dashboard.survey, dashboard.dates)
live all_checks = Ranking(useful_checks(@all_risks, dashboard.dates))

live all_with_minimum =
  Ranking(wanted_checks(@all_risks, dashboard.dates, @minimum, dashboard.routes.size))

// `worst_first` takes no notice of the minimum, and `ranking` is what the plan follows.
pub live worst_first = @all_checks.within(dashboard.focus)

pub live ranking = if @minimum == :no_minimum {
  @worst_first
} else {
  @all_with_minimum.within(dashboard.focus)
}

pub live plan = Plan(@ranking, @budget.checks())
pub live checks_used = @plan.checks_used()
pub live required_checks = @ranking.required()

// The most minutes between two refreshes of a last-minute fare, if any is in focus.
pub live longest_wait =
  dashboard.fares.filter(is_last_minute).map(fare => interval_for(@plan.checks[fare])).max()

pub live surprises_today = dashboard.fares.sum(fare => @all_risks[fare].surprises)
pub live unknown_fares = dashboard.survey.count_unknown(dashboard.fares)
pub live known_fares = dashboard.fares.size - @unknown_fares
pub live is_known = @known_fares > 0

// The estimates leave out the unknown fares, and are none if that leaves nothing.
pub live avoided = if_known(@plan.worth.sum())

pub live avoided_evenly =
  spread_evenly(@plan.budget).map(parts => in_surprises(parts, dashboard.dates))

// How many fewer surprises the plan avoids than it would with no minimum. A plan with no checks is
// the same plan either way, even if its fares are unknown.
pub live minimum_cost: F64? = if @checks_used == 0 {
  0.0
} else {
  if_known(@worst_first.worth_of_best(@plan.budget) - @plan.worth.sum())
}

// What a budget avoids if it's all shared among the known fares. A check on an unknown one would
// count as avoiding nothing, which would flatter the plan.
pub fn spread_evenly(checks: Size) -> Int? {
  if @is_known { @worst_first.worth_spread_evenly(checks, @known_fares) } else { none }
}

fn if_known(parts: Int) -> F64? {
  if @is_known { in_surprises(parts, dashboard.dates) } else { none }
}

pub fn set_budget(typed: Str) { @typed_budget = typed }
pub fn set_minimum(chosen: Minimum) { @minimum = chosen }
