// The state of the plan: the budget, and how it's divided among the fares that are in focus.
import ./dashboard
import ./rules/budget { read_budget }
import ./rules/plan { Plan, Ranking }
import ./rules/risk { count_unknown, in_surprises, risks, useful_checks }

pub var typed_budget = "600"

pub live budget = read_budget(@typed_budget)

// All the checks are ranked once, so brushing only has to filter them.
live all_risks = risks(dashboard.survey, dashboard.dates)
live all_checks = Ranking(useful_checks(@all_risks, dashboard.dates))

pub live ranking = @all_checks.within(dashboard.focus)
pub live plan = Plan(@ranking, @budget.checks())

pub live surprises_today = dashboard.fares.sum(fare => @all_risks[fare].surprises)
pub live unknown_fares = count_unknown(dashboard.survey, dashboard.fares)
pub live is_known = @unknown_fares < dashboard.fares.size

// The estimates leave out the unknown fares, and are none if that leaves nothing.
pub live avoided = if_known(@plan.avoided.sum())
pub live avoided_evenly = if_known(@ranking.avoided_evenly(@plan.budget, dashboard.fares.size))

fn if_known(parts: Int) -> F64? {
  if @is_known { in_surprises(parts, dashboard.dates) } else { none }
}

pub fn set_budget(typed: Str) { @typed_budget = typed }
