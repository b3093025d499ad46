// The plan as a table, to sort, page through and download.
import browser
import fields
import icons { Icon }
import extra/data_table { column }
import ../dashboard
import ../planner
import ../rules/focus { Days }
import ../rules/network { RouteName }
import ../rules/schedule { Line, schedule, to_csv }
import ../rules/words { day_span, hundredths, interval }

data Row { route: Text, first: Int, last: Int, minutes: Int, checks: Int, avoided: F64? }
Row is fields.Fields

pub view ScheduleTable() {
  var query = data_table.Query { page_size: 10 }

  live lines = schedule(planner.plan)
  live columns = [
    column("route", "Route"),
    column("first", "Departure"),
    column("minutes", "Refresh every"),
    column("checks", "Checks a day"),
    column("avoided", "Surprises avoided a day"),
  ]
  live table = data_table.table(
    @lines.map(
      line => row_for(
        line,
        dashboard.routes[line.route],
        line.estimate(dashboard.survey, dashboard.dates),
      )
    ),
    row => "{row.route} {row.first}",
    @columns,
    @query,
    default_sort: "minutes,-avoided",
    on.query: @query = value,
  )

  <section class="panel schedule">
    <header>
      <hgroup>
        <h3>"The schedule"</h3>
        <p>
          "Count each interval from the daily reload. A fare that isn't listed has only that reload. "
          "The download lists the time of every check."
        </p>
      </hgroup>
      <button
        class="small"
        disabled={@lines.is_empty()}
        on.click={Files.download(
          File(
            [to_csv(@lines, dashboard.routes, dashboard.survey, dashboard.dates)],
            "refresh-schedule.csv",
          )
        )}
      >
        <Icon name={icons.download}/>"Download CSV"
      </button>
    </header>
    <data_table.Table
      table={@table}
      label="Refresh schedule"
      cards={false}
      empty="No checks are planned. Raise the budget, or choose fares that have risen."
    >
      view cell(row, field) {
        match field {
          "first" => "{day_span(Days { first: row.first, last: row.last })}"
          "minutes" => "{interval(row.minutes)}"
          "avoided" => "{hundredths(row.avoided)}"
          else => "{@table.cell_text(row, field)}"
        }
      }
    </data_table.Table>
    <data_table.Footer table={@table}/>
  </section>
}

fn row_for(line: Line, name: RouteName, avoided: F64?) -> Row {
  Row {
    route: name.title(),
    first: line.days.first,
    last: line.days.last,
    minutes: line.minutes,
    checks: line.checks,
    avoided,
  }
}
