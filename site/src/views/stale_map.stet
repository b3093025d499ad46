// The map of where fares go stale, which is also where the person picks what to look at.
import ../dashboard
import ../rules/hot_spots { hot_spots, least_checkouts }
import ../rules/network { FareId, Route, RouteName, day_of, days_on_sale, route_of }
import ../rules/survey { Survey, pool_around }
import ../rules/words { day_span, percent }
import ./day_brush { DayBrush, DaySlider }
import ./fare_grid { Cell, DayAxis, FareGrid, RouteLabel, ShadeKey, shade_of }

const percent_steps = [3, 6, 12, 20, 30]
const step_labels: List<Text> = ["under 3%"] + percent_steps.map(step => "{step}%+")

pub view StaleMap() {
  live cells = List.filled_by(dashboard.routes.size * days_on_sale, fare => {
    cell_for(dashboard.survey, fare, dashboard.routes[route_of(fare)])
  })

  <section class="panel stale-map">
    <hgroup>
      <h2>"Where fares go stale"</h2>
      <p>"Drag across the days before departure, or click routes, and the whole page follows."</p>
    </hgroup>
    <HotSpots/>
    <div class="map">
      <div class="map-routes" role="group" aria-label="Routes">
        <small class="map-heading">"Rises by day"</small>
        for route, name in dashboard.routes key route { <RouteButton route={route} name={name}/> }
        <small>"Days out"</small>
      </div>
      <div>
        <DayBrush>
          <RisesByDay/>
          <FareGrid
            cells={@cells}
            focus={dashboard.focus}
            label="The share of checkouts that met a rise, by route and day"
          />
        </DayBrush>
        <div class="map-foot">
          <DayAxis/>
          <DaySlider/>
        </div>
      </div>
      <div class="map-figures">
        <small class="map-heading">"Rose"</small>
        for route in 0..dashboard.routes.size {
          <span class="route-share" class.muted={not dashboard.focus.has_route(route)}>
            {percent(dashboard.survey.over(route, dashboard.focus.days).rise_share())}
          </span>
        }
      </div>
    </div>
    <ShadeKey
      title="Checkouts that met a rise"
      labels={step_labels}
      has_unknown={@cells.any(cell => cell.shade is none)}
    />
  </section>
}

view HotSpots() {
  live spots = hot_spots(dashboard.survey, 3)

  <div class="hot-spots">
    <small>
      if @spots.is_empty() {
        "There are no worst weeks, since none has both a rise and {least_checkouts} checkouts on one route."
      } else {
        "Worst weeks"
      }
    </small>
    for spot in @spots key spot.route {
      <button
        class="small"
        aria-pressed={dashboard.focus == spot.focus()}
        on.click={dashboard.show(spot.focus())}
      >
        "{dashboard.routes[spot.route].title()}, {day_span(spot.days)} "
        <b>{percent(spot.share)}</b>
      </button>
    }
  </div>
}

view RouteButton(route: Route, name: RouteName) {
  <button
    class="plain route"
    aria-label={name.title()}
    aria-pressed={dashboard.focus.picked.has(route)}
    on.click={dashboard.toggle_route(route)}
  >
    <RouteLabel name={name}/>
  </button>
}

view RisesByDay() {
  live counts =
    List.filled_by(days_on_sale, day => dashboard.survey.on_day(dashboard.focus, day).rises)
  live tallest = max(@counts.max() else 0, 1)

  <div class="rises-by-day" role="img" aria-label="The number of rises, by days before departure">
    for day, count in @counts key day {
      <div
        class.faded={not dashboard.focus.days.has(day)}
        data-tip="{day.with_noun("day", "days")} out: {count.with_noun("rise", "rises")}"
      >
        <i style.height="{100 * count / @tallest}%"></i>
      </div>
    }
  </div>
}

fn cell_for(counted: Survey, fare: FareId, name: RouteName) -> Cell {
  pool = counted.pooled(fare)
  place = "{name.title()}, {day_span(pool_around(day_of(fare)))}"
  rose = pool.rise_percent()
    else return Cell { shade: none, tip: "{place}: no checkouts, so unknown" }
  Cell {
    shade: shade_of(rose, percent_steps),
    tip: "{place}: {pool.rises} of {pool.checkouts().with_noun("checkout", "checkouts")} met a rise",
  }
}
