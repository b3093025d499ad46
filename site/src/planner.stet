// The state of the plan: the budget and the minimum, and how the checks are divided among the fares
// that are in focus.
import ./dashboard
import ./rules/budget { read_budget }
import ./rules/checks { checks_to_rank }
import ./rules/estimator { Estimator, Outlook }
import ./rules/minimum { Minimum, is_last_minute }
import ./rules/plan { Plan, Ranking, interval_for }
import ./rules/risk { risks }

pub var typed_budget = "600"
pub var minimum = Minimum.no_minimum

pub live budget = read_budget(@typed_budget)

live all_risks = risks(dashboard.survey, dashboard.dates)

// Ranking is slow, so it's done for the whole network, and brushing only has to filter the result.
live network_with_minimum = rank_network(@minimum)
live network_without_minimum = rank_network(:no_minimum)

fn rank_network(minimum: Minimum) -> Ranking {
  Ranking(checks_to_rank(@all_risks, dashboard.dates, minimum, dashboard.routes.size))
}

// The plan follows the first of these, and is compared with the second for the minimum's cost and
// the even spread. While no minimum is chosen they're the same, so only one is worked out.
live ranking_with_minimum = if @minimum == :no_minimum {
  @ranking_without_minimum
} else {
  @network_with_minimum.within(dashboard.focus)
}

live ranking_without_minimum = @network_without_minimum.within(dashboard.focus)

pub live plan = Plan(@ranking_with_minimum, @budget.checks())
pub live checks_used = @plan.checks_used()
pub live required_checks = @ranking_with_minimum.required()

// A larger budget than this buys nothing more.
pub live most_checks_used = @ranking_with_minimum.checks.size

// The most minutes between two refreshes of a last-minute fare, if any is in focus.
pub live longest_wait =
  dashboard.fares.filter(is_last_minute).map(fare => interval_for(@plan.checks[fare])).max()

pub live surprises_today = dashboard.fares.sum(fare => @all_risks[fare].surprises)

live estimator = Estimator(dashboard.survey, dashboard.fares, dashboard.dates)

pub live known_fares = @estimator.known_fares
pub live unknown_fares = @estimator.unknown_fares
pub live is_known = @estimator.is_known()

// These are all in surprises a day, and are none where they're unknown.
pub live avoided = avoided_with(@plan.budget)
pub live avoided_evenly = avoided_evenly_with(@plan.budget)
pub live minimum_cost = @estimator.minimum_cost(@plan, @ranking_without_minimum)

pub fn avoided_with(checks: Size) -> F64? { @estimator.avoided(@ranking_with_minimum, checks) }

pub fn avoided_evenly_with(checks: Size) -> F64? {
  @estimator.avoided_evenly(@ranking_without_minimum, checks)
}

pub fn outlook(more_checks: Size) -> Outlook {
  @estimator.outlook(@plan, @ranking_with_minimum, more_checks)
}

pub fn set_budget(typed: Str) { @typed_budget = typed }
pub fn set_minimum(chosen: Minimum) { @minimum = chosen }
