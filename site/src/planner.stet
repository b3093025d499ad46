// The state of the plan: the budget and the minimum, and how the checks are divided among the fares
// that are in focus.
import ./dashboard
import ./rules/budget { read_budget }
import ./rules/checks { useful_checks, wanted_checks }
import ./rules/estimator { Estimator, Outlook }
import ./rules/minimum { Minimum, is_last_minute }
import ./rules/plan { Plan, Ranking, interval_for }
import ./rules/risk { risks }

pub var typed_budget = "600"
pub var minimum = Minimum.no_minimum

pub live budget = read_budget(@typed_budget)

// All the checks are ranked once, so brushing only has to filter them.
live all_risks = risks(dashboard.survey, dashboard.dates)
live all_checks = Ranking(useful_checks(@all_risks, dashboard.dates))

live all_with_minimum =
  Ranking(wanted_checks(@all_risks, dashboard.dates, @minimum, dashboard.routes.size))

// `worst_first` takes no notice of the minimum, and `ranking` is what the plan follows.
live worst_first = @all_checks.within(dashboard.focus)

live ranking = if @minimum == :no_minimum {
  @worst_first
} else {
  @all_with_minimum.within(dashboard.focus)
}

pub live plan = Plan(@ranking, @budget.checks())
pub live checks_used = @plan.checks_used()
pub live required_checks = @ranking.required()

// A larger budget than this buys nothing more.
pub live most_checks_used = @ranking.checks.size

// The most minutes between two refreshes of a last-minute fare, if any is in focus.
pub live longest_wait =
  dashboard.fares.filter(is_last_minute).map(fare => interval_for(@plan.checks[fare])).max()

pub live surprises_today = dashboard.fares.sum(fare => @all_risks[fare].surprises)

live estimator = Estimator(dashboard.survey, dashboard.fares, dashboard.dates)

pub live known_fares = @estimator.known_fares
pub live unknown_fares = @estimator.unknown_fares
pub live is_known = @estimator.is_known()

// These are all in surprises a day, and are none where they're unknown.
pub live avoided = avoided_with(@plan.budget)
pub live avoided_evenly = avoided_evenly_with(@plan.budget)
pub live minimum_cost = @estimator.minimum_cost(@plan, @worst_first)

pub fn avoided_with(checks: Size) -> F64? { @estimator.avoided(@ranking, checks) }

pub fn avoided_evenly_with(checks: Size) -> F64? { @estimator.avoided_evenly(@worst_first, checks) }

pub fn outlook(more_checks: Size) -> Outlook { @estimator.outlook(@plan, @ranking, more_checks) }

pub fn set_budget(typed: Str) { @typed_budget = typed }
pub fn set_minimum(chosen: Minimum) { @minimum = chosen }
