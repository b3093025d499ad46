// What other budgets would avoid, with the plan beside an even spread.
import ../planner
import ../rules/estimator { Outlook }
import ../rules/words { tenths }
import ./chart { Chart, Spot, fine_scale_for, scale_for, tall_plot }

const samples = 50
const another = 100

// The chart runs to `usual_end` checks, or further if the plan does, or less if fewer are useful.
pub view ReturnsChart(usual_end: Size) {
  live x_scale = scale_for(F64(min(max(usual_end, planner.checks_used), planner.most_checks_used)))
  live y_scale = fine_scale_for(planner.surprises_today)
  live budgets = List.filled_by(samples + 1, i => i * @x_scale.end() / samples)

  // The plan's line turns sharply at the budget that just meets the minimum.
  live turn = [planner.required_checks].filter(budget => 0 < budget < @x_scale.end())
  live planned =
    (@budgets + @turn).sorted().filter_map(budget => spot(budget, planner.avoided_with(budget)))
  live evenly = @budgets.filter_map(budget => spot(budget, planner.avoided_evenly_with(budget)))
  live ceiling = @y_scale.place(planner.surprises_today)
  live outlook = planner.outlook(another)

  fn spot(budget: Int, avoided: F64?) -> Spot? {
    Spot { x: @x_scale.place(F64(budget)), y: @y_scale.place(try avoided) }
  }

  <section class="panel returns">
    <hgroup>
      <h3>"Surprises avoided a day, by budget"</h3>
      <p class="finding">{finding(@outlook)}</p>
    </hgroup>
    <Chart
      plot={tall_plot}
      label="The surprises that each budget would avoid, under the plan and spread evenly"
      x_title="Price checks a day"
      x_ticks={@x_scale.ticks()}
      y_ticks={@y_scale.ticks()}
    >
      if spot(planner.checks_used, planner.avoided) is some(chosen) {
        <path
          class="ceiling"
          d={tall_plot.path([Spot { x: 0.0, y: @ceiling }, Spot { x: 1.0, y: @ceiling }])}
        />
        <path class="lead" d={tall_plot.path(@planned + @evenly.reversed())}/>
        <path class="evenly" d={tall_plot.path(@evenly)}/>
        <path class="best" d={tall_plot.path(@planned)}/>
        <path class="plumb" d={tall_plot.path([Spot { ..chosen, y: 0.0 }, chosen])}/>
        <circle cx={tall_plot.x(chosen.x)} cy={tall_plot.y(chosen.y)} r="5"/>
      }
    </Chart>
    <p class="curve-key">
      <span class="planned">
        <i class="swatch"></i>
        if planner.required_checks > 0 { "Minimum, then worst fares" } else { "Worst fares first" }
      </span>
      <span class="held"><i class="swatch"></i>"Spread evenly"</span>
      <span class="rose"><i class="swatch"></i>"All surprises"</span>
    </p>
  </section>
}

fn finding(outlook: Outlook) -> Text {
  match outlook {
    :unknown => "Nobody reached checkout here, so what checks would avoid is unknown."
    :no_rises(0) => "No rises were seen here, so there's nothing to avoid."
    :no_rises(unknown_fares) => "No rises were seen here, but what checks would avoid is unknown for {unknown_fares.with_noun("fare", "fares")}."
    :gain(surprises) => "Another {another} checks would avoid {tenths(surprises)} more a day."
    :minimum_comes_first =>
      "The next checks would go to the minimum, for fares with no rise seen nearby."
    :already_hourly => "Every fare here with rises is already refreshed hourly."
  }
}
