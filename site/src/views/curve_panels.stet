// How quickly quotes go wrong, and how shoppers react, for the searches that are in focus.
import ../dashboard
import ../rules/curves { Move, age_bands, by_age, by_move, hours_a_band, observe, reaction }
import ../rules/tally { Tally }
import ../rules/words { percent }
import ./chart { Chart, Scale, Tick, scale_for, short_plot }
import ./curve { Curve, Ghost, Point }

pub view AgePanel() {
  live bands = by_age(dashboard.focused)
  live rises = age_points(@bands, "rose", band => band.rises)
  live drops = age_points(@bands, "dropped", band => band.drops)
  live usual = age_points(by_age(dashboard.searches), "rose", band => band.rises)
  live scale = scale_for(
    (@rises + @drops + @usual).map(it => 100.0 * (it.observed?.high else 0.0)).max() else 0.0
  )

  <section class="panel age-panel">
    <hgroup>
      <h2>"How quickly quotes go wrong"</h2>
      <p class="finding">
        "Share of checkouts that met a rise: {percent(@bands[0].rise_share())} in a quote's first "
        "{hours_a_band} hours, and {percent(@bands[age_bands - 1].rise_share())} in its last {hours_a_band}."
      </p>
    </hgroup>
    <Chart
      plot={short_plot}
      label="The shares of checkouts where the fare rose and dropped, by the age of the quote"
      x_title="Age of the displayed quote"
      x_ticks={Scale { step: hours_a_band, steps: age_bands }.ticks(unit: " h")}
      y_ticks={@scale.ticks(unit: "%")}
      tips={List.filled_by(age_bands, i => age_tip(i, @bands[i]))}
    >
      if not dashboard.focus.is_everything() { <Ghost points={@usual} scale={@scale}/> }
      <Curve points={@drops} scale={@scale} tone="dropped"/>
      <Curve points={@rises} scale={@scale} tone="rose"/>
    </Chart>
    <CurveKey/>
  </section>
}

pub view ReactionPanel() {
  live moves = by_move(dashboard.focused)
  live usual = move_points(by_move(dashboard.searches))
  live sides = reaction(@moves)

  scale = Scale { step: 25, steps: 4 }

  <section class="panel reaction-panel">
    <hgroup>
      <h2>"How shoppers react"</h2>
      <p class="finding">
        "Share who booked: {percent(@sides.held.booked_share())} when the fare held, "
        "and {percent(@sides.rose.booked_share())} when it rose."
      </p>
    </hgroup>
    <Chart
      plot={short_plot}
      label="The share of checkouts that ended in a booking, by how the fare moved"
      x_title="How far the fare moved at checkout, in dollars"
      x_ticks={Move.all.map(move => Tick {
        at: (F64(Int(move)) + 0.5) / F64(Move.all.size),
        label: move.tick,
      })}
      y_ticks={scale.ticks(unit: "%")}
      tips={Move.all.map(move => move_tip(move, @moves[Int(move)]))}
    >
      if not dashboard.focus.is_everything() { <Ghost points={@usual} scale={scale}/> }
      <Curve points={move_points(@moves)} scale={scale} tone="held"/>
    </Chart>
  </section>
}

view CurveKey() {
  <p class="curve-key">
    <span class="rose"><i class="swatch"></i>"Rose"</span>
    <span class="dropped"><i class="swatch"></i>"Dropped"</span>
    <span><i class="swatch likely"></i>"95% range"</span>
    <span hidden={dashboard.focus.is_everything()}>
      <i class="dashes"></i>"Rose, in all searches"
    </span>
  </p>
}

fn age_points(bands: [Tally], tone: Literal, count_of: fn(Tally) -> Int) -> List<Point> {
  bands.map(band => Point { observed: observe(band, count_of(band)), tone })
}

fn move_points(moves: [Tally]) -> List<Point> {
  moves.map(group => Point {
    observed: observe(group, group.booked),
    tone: if group.rises > 0 { "rose" } else if group.drops > 0 { "dropped" } else { "held" },
  })
}

fn age_tip(index: Int, band: Tally) -> Text {
  age = "{index * hours_a_band}–{(index + 1) * hours_a_band} hours old"
  "{age}: {part_of(band, band.rises, "rose")}, and {part_of(band, band.drops, "dropped")}"
}

fn move_tip(move: Move, group: Tally) -> Text {
  "The fare {move.phrase}: {part_of(group, group.booked, "booked")}"
}

fn part_of(group: Tally, count: Int, verb: Str) -> Text {
  "{count.with_commas()} of {group.checkouts().with_commas()} {verb} ({percent(group.share(count))})"
}
