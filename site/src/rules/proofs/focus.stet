// What a focus promises of the plan.
import ../focus { Focus }
import ../network { DaysOut, Route, fare_id }
import ../plan { Plan, Ranking }

// This is so of any ranking, with a minimum or without.
pub proof fn no_check_leaves_the_focus(
  all: Ranking,
  focus: Focus,
  budget: Size,
  route: Route,
  day: DaysOut,
) {
  require day < focus.days.first
    or day > focus.days.last
    or not (focus.picked.is_empty() or focus.picked.has(route))
  claim Plan(all.within(focus), budget).checks[fare_id(route, day)] == 0
}
