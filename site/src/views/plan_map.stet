// The plan, drawn on the same grid as the map of stale fares.
import ../dashboard
import ../planner
import ../rules/focus { Days }
import ../rules/network { FareId, Route, day_of, fare_count, fare_id, last_day, route_of }
import ../rules/plan { interval_for }
import ../rules/words { day_span, interval }
import ./fare_grid { Cell, DayAxis, FareGrid, ShadeKey, shade_of }

const check_steps = [1, 2, 3, 5, 11]
const step_labels: List<Text> = ["day", "12 h", "8 h", "6 h or less", "4 h or less", "2 h or less"]

pub view PlanMap() {
  live checks = planner.plan.checks
  live cells = List.filled_by(fare_count, fare => cell_for(fare, @checks[fare]))

  <section class="panel plan-map">
    <hgroup>
      <h3>"How often to refresh each fare"</h3>
    </hgroup>
    <div class="map">
      <div class="map-routes">
        <span></span>
        for route in Route.all {
          <span class="route-name">
            <b>{route.code}</b><span class="wide-only">{route.city}</span>
          </span>
        }
        <small>"Days out"</small>
      </div>
      <div class="plot">
        <FareGrid
          cells={@cells}
          focus={dashboard.focus}
          label="The suggested refreshes, by route and day"
        />
        <DayAxis/>
      </div>
      <div class="map-figures">
        <small class="map-heading">"Checks"</small>
        for route in Route.all {
          <span class="route-checks">
            {@checks[fare_id(route, 0)..fare_id(route, last_day) + 1].sum().with_commas()}
          </span>
        }
      </div>
    </div>
    <ShadeKey title="Refreshed every" labels={step_labels}/>
  </section>
}

fn cell_for(fare: FareId, checks: Size) -> Cell {
  place = "{route_of(fare).city}, {day_span(Days { first: day_of(fare), last: day_of(fare) })}"
  advice = if checks == 0 {
    "only the daily reload"
  } else {
    "every {interval(interval_for(checks))}, which takes {checks.with_noun("check", "checks")} a day"
  }

  Cell { shade: shade_of(checks, check_steps), tip: "{place}: {advice}" }
}
