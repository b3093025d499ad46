// The state of the plan: the budget, and how it's divided among the fares that are in focus.
import ./dashboard
import ./rules/budget { read_budget }
import ./rules/plan { Plan, Ranking }
import ./rules/risk { has_evidence, in_surprises, risks, useful_checks }

pub var typed_budget = "600"

pub live budget = read_budget(@typed_budget)

// All the checks are ranked once, so brushing only has to filter them.
live all_risks = risks(dashboard.survey)
live all_checks = Ranking(useful_checks(@all_risks))

pub live ranking = @all_checks.within(dashboard.focus)
pub live plan = Plan(@ranking, @budget.checks())
pub live avoided = in_surprises(@plan.avoided.sum())
pub live surprises_today = dashboard.focus.fares().sum(fare => @all_risks[fare].surprises)
pub live is_known = has_evidence(dashboard.survey, dashboard.focus.fares())

pub fn set_budget(typed: Str) { @typed_budget = typed }
