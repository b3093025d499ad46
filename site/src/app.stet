// A dashboard that finds where an airline's displayed fares go stale before checkout.
import icons { Icon }
import uploads
import widgets/tooltips
import ./dashboard
import ./invented_searches { InventedSearches, Inventor }
import ./opener
import ./planner
import ./rules/focus { Focus }
import ./rules/words { focus_title, tenths }
import ./views/curve_panels { AgePanel, ReactionPanel }
import ./views/log_panel { LogColumns, LogPanel }
import ./views/method { Method }
import ./views/plan_panel { PlanSection }
import ./views/receipts { Receipts }
import ./views/stale_map { StaleMap }
import ./views/summary { Summary }

with InventedSearches = Inventor {}

view Page() {
  <div
    class="page"
    class.logged={dashboard.file is not none}
    class.many-routes={dashboard.routes.size > 10}
    style.--routes={dashboard.routes.size}
    on.keydown.escape={dashboard.cancel_drag()}
  >
    <Masthead/>
    <LogPanel/>
    <FocusBar/>
    <main>
      <Summary total={dashboard.total}/>
      <div class="explore">
        <StaleMap/>
        <div class="curves" class.following={dashboard.is_brushing}>
          <AgePanel/>
          <ReactionPanel/>
        </div>
      </div>
      <PlanSection/>
      <Receipts/>
      <Method/>
      <LogColumns/>
    </main>
    <tooltips.Tooltips delay={120ms}/>
  </div>
}

view Masthead() {
  <header class="masthead">
    <hgroup>
      <h1><Icon name={icons.plane_takeoff}/>"Fares that change at checkout"</h1>
      <p>
        "Shoppers leave when the fare they clicked goes up. "
        if dashboard.file is none {
          "Here are four invented weeks of searches for flights from Boston."
        } else {
          "Here are the searches in your log."
        }
      </p>
    </hgroup>
    <div class="sources">
      <div class="row">
        <uploads.FileButton
          accept=".csv,text/csv"
          multiple={false}
          on.files={for file in value { opener.open(file) }}
        >
          <Icon name={icons.folder_open}/>"Open a search log"
        </uploads.FileButton>
        <button on.click={opener.invent_instead()}>
          <Icon name={icons.dices}/>"Invent new searches"
        </button>
      </div>
      <a href="#log-columns">"Which columns does a log need?"</a>
    </div>
  </header>
}

// This stays in view, since every figure below it is about the searches that it names.
view FocusBar() {
  <div class="focus-bar">
    <p role="status">{focus_title(dashboard.focus, dashboard.routes)}</p>
    <a class="wide-only" href="#plan">
      if planner.avoided is some(avoided) {
        "{planner.checks_used.with_noun("check", "checks")} a day would avoid {tenths(avoided)} surprises"
      } else {
        "What checks would avoid is unknown"
      }
      <Icon name={icons.arrow_down}/>
    </a>
    <button
      class="small"
      disabled={dashboard.focus.is_everything()}
      on.click={dashboard.show(Focus {})}
    >
      "Show everything"
    </button>
  </div>
}
