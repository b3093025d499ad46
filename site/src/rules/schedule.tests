import ./plan { Ranking }
import ./risk { Check }

// Each fare gets a check for each time that it's named, and each check avoids half a surprise.
fn plan_for(fares: [Int]) -> Plan {
  Plan(Ranking(fares.map(fare => Check { fare, nth: 1, worth: 500_000 })), fares.size)
}

test "days share a line only if they're neighbors on one route, with one interval" {
  expect to_csv(schedule(plan_for([0, 0, 1, 2, 3, 5, 59, 60]))).lines() == [
    "route,from_days_out,to_days_out,refresh_minutes,checks_a_day,surprises_avoided_a_day",
    "BOS-LGA,0,0,480,2,1.000",
    "BOS-LGA,1,3,720,3,1.500",
    "BOS-LGA,5,5,720,1,0.500",
    "BOS-LGA,59,59,720,1,0.500",
    "BOS-DCA,0,0,720,1,0.500",
  ]
}

test "a plan with no checks has no lines" { expect schedule(plan_for([])).is_empty() }

// These fares are on each side of the step from the first route to the second.
type NearbyFare = Int where 56 <= it <= 63

test "the CSV gives each fare its own interval, once" (fares: List<NearbyFare>) {
  plan = plan_for(fares.first_items(23).map(fare => Int(fare)))
  var minutes = List.filled(120, 1440)
  for row in to_csv(schedule(plan)).lines()[1..] {
    cells = row.split(',').list()
    route = ["BOS-LGA", "BOS-DCA"].find(cells[0]) else panic("not a route")
    [first, last, interval, checks] =
      cells[1..5].filter_map(cell => cell.to_int()) else panic("not numbers")
    (from, to) = (60 * route + first, 60 * route + last + 1)
    expect minutes[from..to].all(it => it == 1440)
    expect checks == plan.checks[from..to].sum()
    minutes[from..to].fill(interval)
  }

  expect minutes == plan.intervals()[..120]
}
