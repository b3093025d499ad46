import csv
import ./checks { Check }
import ./destinations { Destination, invented_routes }
import ./plan { Ranking }

// Each fare gets a check for each time that it's named, and each check avoids half a surprise.
fn plan_for(fares: [Int]) -> Plan {
  Plan(Ranking(fares.map(fare => Check { fare, nth: 1, worth: 500_000 })), fares.size)
}

fn csv_for(plan: Plan) -> Text { to_csv(schedule(plan), invented_routes, Survey([]), 28) }

test "days share a line only if they're neighbors on one route, with one interval" {
  expect csv_for(plan_for([0, 0, 1, 2, 3, 5, 59, 60])).lines() == [
    "route,from_days_out,to_days_out,refresh_minutes,checks_a_day,surprises_avoided_a_day,check_at_minutes_after_daily_reload",
    "BOS-LGA,0,0,480,2,1.000,480 960",
    "BOS-LGA,1,3,720,3,1.500,720",
    "BOS-LGA,5,5,720,1,0.500,720",
    "BOS-LGA,59,59,720,1,0.500,720",
    "BOS-DCA,0,0,720,1,0.500,720",
  ]
}

test "a plan with no checks has no lines" { expect schedule(plan_for([])).is_empty() }

// These fares are on each side of the step from the first route to the second.
type NearbyFare = Int where 56 <= it <= 63

test "the CSV gives each fare its own interval, once" (fares: List<NearbyFare>) {
  plan = plan_for(fares.first_items(23).map(fare => Int(fare)))
  var minutes = List.filled(120, 1440)
  for row in csv_for(plan).lines()[1..] {
    cells = row.split(',').list()
    route = ["BOS-LGA", "BOS-DCA"].find(cells[0]) else panic("not a route")
    [first, last, interval, checks] =
      cells[1..5].filter_map(cell => cell.to_int()) else panic("not numbers")
    (from, to) = (60 * route + first, 60 * route + last + 1)
    expect minutes[from..to].all(it => it == 1440)
    expect checks == plan.checks[from..to].sum()
    minutes[from..to].fill(interval)
  }

  expect minutes == plan.intervals()[..120]
}

type CheckCount = Int where 0 <= it <= 23

// The minutes at which each fare is checked by someone who knows nothing but the file.
fn times_by_fare(file: Str) -> List<List<Int>> {
  var times = List.filled(fare_count, List<Int>())
  var rows = csv.named_reader(file, ',')
  while rows.next() {
    route =
      Destination.all.find_where(it => rows.get("route") == "BOS-{it.code}") else panic("no route")
    [first, last] = ["from_days_out", "to_days_out"].filter_map(name => rows.get(name)?.to_int())
      else panic("no days")
    listed = rows.get("check_at_minutes_after_daily_reload") else ""
    for day in first..=last {
      times[fare_id(route, day)].extend(listed.words().list().filter_map(time => time.to_int()))
    }
  }

  times
}

test "the CSV alone makes each fare's checks on time, and no more than the budget" (
  wanted: List<(NearbyFare, CheckCount)>,
  budget: u8,
) {
  var checks = List<Check>()
  for fare, count in Map.of(wanted, it => it) {
    for nth in 1..=count { checks.push(Check { fare, nth, worth: 100 - nth }) }
  }

  plan = Plan(Ranking(checks), budget)
  times = times_by_fare(csv_for(plan))
  expect times.sum(it => it.size) == min(Int(budget), checks.size)
  for fare, minutes in plan.intervals() {
    expect times[fare] == List.filled_by(plan.checks[fare], i => (i + 1) * minutes)
    expect times[fare].all(time => 0 < time < 24 * 60)
  }
}

test written_gain {
  0.000001 => "0.000001"
  0.000139 => "0.000139"
  0.000499 => "0.000499"
  0.0005   => "0.001"
  1.0004   => "1.000"
}
