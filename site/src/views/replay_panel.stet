// Checks the estimate against a replay of the same four weeks.
import icons { Icon }
import ../dashboard
import ../planner
import ../rules/invent { invented_dates }
import ../rules/replay { Trial }
import ../rules/tally { Tally }
import ../rules/words { tenths }

pub view ReplayPanel() {
  var latest: (Trial, Tally)? = none

  live trial = Trial {
    seed: dashboard.seed,
    focus: dashboard.focus,
    intervals: planner.plan.intervals(),
  }

  // A result is only shown beside the plan that it tested.
  live replayed: Tally? = if @latest is some((tested, after)) and tested == @trial {
    after
  } else {
    none
  }

  <section class="panel replay">
    <hgroup>
      <h3>"Would it work?"</h3>
      <p>
        "Send the same shoppers through the same four weeks, with their quotes refreshed on this schedule."
      </p>
    </hgroup>
    <button
      class="primary"
      disabled={not planner.is_known}
      on.click={@latest = (@trial, @trial.run())}
    >
      <Icon name={icons.rotate_ccw}/>"Replay with this plan"
    </button>
    <Comparison
      title="Rises"
      tone="rose"
      before={dashboard.total.rises}
      after={@replayed?.rises}
      longest={max(dashboard.total.rises, dashboard.total.drops)}
    />
    <Comparison
      title="Drops"
      tone="dropped"
      before={dashboard.total.drops}
      after={@replayed?.drops}
      longest={max(dashboard.total.rises, dashboard.total.drops)}
    />
    <p class="verdict" role="status">
      if not planner.is_known {
        "Nobody reached checkout here, so there's no estimate."
      } else if @replayed is some(after) {
        "The replay avoided {tenths(F64(dashboard.total.rises - after.rises) / F64(invented_dates))} surprises a day. "
        "The estimate was {tenths(planner.avoided)}."
      } else {
        "The estimate is {tenths(planner.avoided)} fewer surprises a day. Replay to see how close that is."
      }
    </p>
  </section>
}

pub view NoReplay() {
  <section class="panel replay missing">
    <hgroup>
      <h3>"Would it work?"</h3>
      <p>"There's no replay, since a log doesn't say when each fare changed."</p>
    </hgroup>
    <p class="verdict">"The estimates assume that the logged fares had only the daily reload."</p>
  </section>
}

view Comparison(title: Str, tone: Literal, before: Int, after: Int?, longest: Int) {
  <div class="comparison {tone}">
    <b>"{title} in four weeks"</b>
    <Bar label="As it was" count={before} longest={longest}/>
    <Bar label="Replayed" count={after} longest={longest}/>
  </div>
}

view Bar(label: Str, count: Int?, longest: Int) {
  <span>{label}</span>
  <div class="track"><i style.width="{100 * (count else 0) / max(longest, 1)}%"></i></div>
  <span class="count">{count?.with_commas() else "?"}</span>
}
