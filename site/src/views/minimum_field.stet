// The choice of a minimum for last-minute fares, and what comes of it.
import ../planner
import ../rules/minimum { Minimum }
import ../rules/words { interval, tenths }

pub view MinimumField() {
  <div class="minimum">
    <label for="minimum">"Refresh last-minute fares at least every"</label>
    <select
      id="minimum"
      aria-describedby="minimum-note minimum-outcome"
      value={planner.minimum}
      on.change={planner.set_minimum(value)}
    >
      for choice in Minimum.all {
        <option value={choice.name}>{choice.label}</option>
      }
    </select>
    <small id="minimum-note">"A last-minute fare is one in focus that's 0, 1 or 2 days out."</small>
    <div id="minimum-outcome" role="status">
      if planner.minimum != :no_minimum {
        <Shortfall/>
        <Cost/>
      }
    </div>
  </div>
}

view Shortfall() {
  if planner.plan.budget < planner.required_checks and planner.longest_wait is some(minutes) {
    <p class="shortfall danger">
      "This budget can't meet the minimum, which takes "
      "{planner.required_checks.with_noun("check", "checks")} a day. It all goes to "
      "last-minute fares, and some wait {interval(minutes)} between refreshes."
    </p>
  }
}

view Cost() {
  <p class="cost">
    match planner.minimum_cost {
      none => "What the minimum costs is unknown, since nobody reached checkout here."
      some(cost) if cost == 0.0 => "The minimum costs nothing."
      some(cost) => "The minimum costs {tenths(cost)} a day in surprises avoided."
    }
  </p>
}
