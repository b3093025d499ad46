// The plan, drawn on the same grid as the map of stale fares.
import ../dashboard
import ../planner
import ../rules/focus { Days }
import ../rules/network { FareId, RouteName, day_of, days_on_sale, fare_id, last_day, route_of }
import ../rules/plan { interval_for }
import ../rules/words { day_span, interval }
import ./fare_grid { Cell, DayAxis, FareGrid, RouteLabel, ShadeKey, shade_of }

const check_steps = [1, 2, 3, 5, 11]
const step_labels: List<Text> = ["day", "12 h", "8 h", "6 h or less", "4 h or less", "2 h or less"]

pub view PlanMap() {
  live checks = planner.plan.checks
  live cells = List.filled_by(dashboard.routes.size * days_on_sale, fare => {
    cell_for(fare, dashboard.routes[route_of(fare)], @checks[fare])
  })

  <section class="panel plan-map">
    <hgroup>
      <h3>"How often to refresh each fare"</h3>
    </hgroup>
    <div class="map">
      <div class="map-routes">
        <span></span>
        for route, name in dashboard.routes key route {
          <span class="route-name"><RouteLabel name={name}/></span>
        }
        <small>"Days out"</small>
      </div>
      <div class="plot">
        <FareGrid
          cells={@cells}
          focus={dashboard.focus}
          label="The suggested refreshes, by route and day"
        />
        <div class="map-foot"><DayAxis/></div>
      </div>
      <div class="map-figures">
        <small class="map-heading">"Checks"</small>
        for route in 0..dashboard.routes.size {
          <span class="route-checks">
            {@checks[fare_id(route, 0)..fare_id(route, last_day) + 1].sum().with_commas()}
          </span>
        }
      </div>
    </div>
    <ShadeKey title="Refreshed every" labels={step_labels}/>
  </section>
}

fn cell_for(fare: FareId, name: RouteName, checks: Size) -> Cell {
  place = "{name.title()}, {day_span(Days { first: day_of(fare), last: day_of(fare) })}"
  advice = if checks == 0 {
    "only the daily reload"
  } else {
    "every {interval(interval_for(checks))}, which takes {checks.with_noun("check", "checks")} a day"
  }

  Cell { shade: shade_of(checks, check_steps), tip: "{place}: {advice}" }
}
