// The plan as a list of instructions, in which neighboring days with the same interval share a
// line.
import csv
import ./focus { Days }
import ./network { FareId, Route, RouteName, day_of, fare_count, fare_id, minutes_a_day, route_of }
import ./plan { Plan, checks_made, interval_for, spaces_evenly }
import ./search { DateCount }
import ./survey { Survey, pooled_checkouts }
import ./worth { in_surprises }

// `checks` and `worth` are for a day, over all of the line's fares.
pub data Line { route: Route, days: Days, minutes: Int, checks: Int, worth: Int }

// When each of the line's fares is checked, in minutes after its daily reload.
fn Line.check_times(self) -> List<Int> {
  require @minutes > 0
  claim result.size == checks_made(@minutes)
  claim every i, time in result { time == (i + 1) * @minutes }

  // Neither reload is listed, and the list doesn't stop short of the next one.
  claim every time in result { 0 < time < 24 * 60 }
  claim (result.size + 1) * @minutes >= 24 * 60

  List.filled_by((minutes_a_day - 1) / @minutes, i => (i + 1) * @minutes)
}

// Whether someone who reads this line would take it to be about this fare.
spec fn Line.names(self, fare: FareId) -> Bool {
  @route == route_of(fare) and @days.first <= day_of(fare) <= @days.last
}

// The line gives each of its fares the plan's interval, and its figures are theirs added up.
spec fn Line.follows(self, plan: Plan) -> Bool {
  (from, to) = (fare_id(@route, @days.first), fare_id(@route, @days.last) + 1)
  (every fare in from..to { spaces_evenly(@minutes, plan.checks[fare]) })
    and @checks == plan.checks[from..to].sum()
    and @worth == plan.worth[from..to].sum()
}

pub fn schedule(plan: Plan) -> List<Line> {
  claim result.sum(line => line.checks) == plan.checks.sum()
  claim result.sum(line => line.checks) <= plan.budget
  claim every line in result { line.follows(plan) }

  // Making just the checks that are listed uses exactly the plan's.
  claim every line in result { line.days.size() * line.check_times().size == line.checks }

  // A fare that has checks is in exactly one line, and any other is in none.
  claim every fare in 0..fare_count {
    result.count(line => line.names(fare)) == if plan.checks[fare] > 0 { 1 } else { 0 }
  }

  // No line asks for a refresh more than hourly.
  claim every line in result { line.minutes >= 60 }

  var lines = List<Line>()
  for fare in 0..fare_count {
    // Joining a fare to the last line keeps that line true to the plan.
    invariant every line in lines { line.follows(plan) }
    invariant every other in 0..fare_count {
      lines.count(line => line.names(other))
        == if other < fare and plan.checks[other] > 0 { 1 } else { 0 }
    }

    checks = plan.checks[fare]
    if checks == 0 { continue }

    days = Days { first: day_of(fare), last: day_of(fare) }
    next = Line {
      route: route_of(fare),
      days,
      minutes: interval_for(checks),
      checks,
      worth: plan.worth[fare],
    }

    if lines.last() is some(last) and last.leads_into(next) {
      lines[lines.size - 1] = last.joined(next)
    } else {
      lines.push(next)
    }
  }

  lines
}

fn Line.leads_into(self, next: Line) -> Bool {
  @route == next.route and @days.last + 1 == next.days.first and @minutes == next.minutes
}

fn Line.joined(self, next: Line) -> Line {
  require @leads_into(next)

  Line {
    ..self,
    days: Days { first: @days.first, last: next.days.last },
    checks: @checks + next.checks,
    worth: @worth + next.worth,
  }
}

// The surprises that the line avoids in a day. A minimum can give checks to unknown fares, and
// what those avoid is unknown too.
pub fn Line.estimate(self, counted: Survey, dates: DateCount) -> F64? {
  spec are_all_unknown = every day in @days.first..@days.last + 1 {
    pooled_checkouts(counted.searches, fare_id(@route, day)) == 0
  }

  claim (result is none) == (@worth == 0 and are_all_unknown)

  if @worth != 0 { return in_surprises(@worth, dates) }
  for day in @days.first..=@days.last {
    if not counted.is_unknown(fare_id(@route, day)) { return 0.0 }
  }

  none
}

pub fn to_csv(lines: [Line], names: [RouteName], counted: Survey, dates: DateCount) -> Text {
  var out = csv.Writer.for_programs(',')
  out.write_row([
    "route", "from_days_out", "to_days_out", "refresh_minutes", "checks_a_day",
    "surprises_avoided_a_day", "check_at_minutes_after_daily_reload",
  ])
  for line in lines {
    out.write_row([
      names[line.route].code(),
      "{line.days.first}",
      "{line.days.last}",
      "{line.minutes}",
      "{line.checks}",
      line.estimate(counted, dates).map(written_gain) else "",
      line.check_times().map(time => "{time}").join(" "),
    ])
  }

  out.take_text()
}

fn written_gain(surprises: F64) -> Text {
  usual = surprises.to_fixed(3)
  if usual == "0.000" { surprises.to_fixed(6) } else { usual }
}
