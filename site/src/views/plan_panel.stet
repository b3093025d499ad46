// The budget, and what it buys.
import ../dashboard
import ../planner
import ../rules/words { percent, roughly, tenths }
import ./figure { Figure }
import ./minimum_field { MinimumField }
import ./plan_map { PlanMap }
import ./replay_panel { NoReplay, ReplayPanel }
import ./returns_chart { ReturnsChart }
import ./schedule_table { ScheduleTable }

const slider_end = 3000

pub view PlanSection() {
  <section class="chapter planned" id="plan">
    <hgroup>
      <h2>"Spend the price checks where they matter"</h2>
      <p>
        "Every fare is reloaded once a day, outside the budget. Each check prices one route and date "
        "again in between. A surprise is a checkout where the fare rose."
      </p>
    </hgroup>
    <div class="panel budget-row">
      <BudgetField/>
      <MinimumField/>
      <PlanFigures/>
    </div>
    <div class="explore">
      <PlanMap/>
      <ReturnsChart usual_end={slider_end}/>
    </div>
    <div class="explore">
      <ScheduleTable/>
      if dashboard.file is none { <ReplayPanel/> } else { <NoReplay/> }
    </div>
  </section>
}

view BudgetField() {
  <div class="budget">
    <label for="budget">"Price checks a day"</label>
    <input
      id="budget"
      inputmode="numeric"
      autocomplete="off"
      aria-describedby="budget-note"
      aria-invalid={planner.budget == :unreadable}
      value={planner.typed_budget}
      on.input={planner.set_budget(value)}
    />
    <input
      type="range"
      aria-label="Budget slider"
      min="0"
      max={slider_end}
      step="10"
      value={min(planner.budget.checks(), slider_end)}
      on.input={planner.set_budget("{value}")}
    />
    <small id="budget-note" role="status" class.danger={planner.budget == :unreadable}>
      match planner.budget {
        :exact(_) => "Shared among the {dashboard.fares.size.with_noun("fare", "fares")} in focus."
        :rounded_down(checks) => "Checks are whole, so that's {checks.with_commas()}."
        :unreadable => "Type a number from 0 to a billion, such as 600."
      }
    </small>
  </div>
}

view PlanFigures() {
  live spare = planner.plan.budget - planner.checks_used

  <Figure kind="planned" label="Surprises avoided" figure={tenths(planner.avoided)}>
    if planner.avoided is some(avoided) {
      if planner.surprises_today > 0.0 {
        "of {roughly(planner.surprises_today)} a day, or {percent(avoided / planner.surprises_today)}"
      } else {
        "No rises were seen here"
      }
      if planner.unknown_fares > 0 {
        ". That leaves out {planner.unknown_fares.with_noun("fare", "fares")} with no checkouts nearby."
      }
    } else {
      "Nobody reached checkout here"
    }
  </Figure>
  <Figure kind="held" label="If spread evenly" figure={tenths(planner.avoided_evenly)}>
    "avoided a day with the same budget"
    if planner.is_known and planner.unknown_fares > 0 {
      ", spread over {planner.known_fares.with_noun("fare", "fares")} with checkouts nearby"
    }
  </Figure>
  <Figure kind="planned" label="Checks used" figure={planner.checks_used.with_commas()}>
    "of {planner.plan.budget.with_commas()}"
    if @spare > 0 {
      ". No fare is checked more than hourly, or "
      if planner.required_checks > 0 { "beyond the minimum " }
      "without a rise nearby."
    }
  </Figure>
}
