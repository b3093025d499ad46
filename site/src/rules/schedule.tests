import ./plan { Ranking }
import ./risk { Check }

// Each fare gets a check for each time that it's named, and each check avoids half a surprise.
fn plan_for(fares: [Int]) -> Plan {
  Plan(Ranking(fares.map(fare => Check { fare, nth: 1, worth: 500_000 })), fares.size)
}

test "days share a line only if they're neighbors on one route, with one interval" {
  expect to_csv(schedule(plan_for([0, 0, 1, 2, 3, 5, 59, 60]))).lines() == [
    "route,from_days_out,to_days_out,refresh_minutes,checks_a_day,surprises_avoided_a_day",
    "BOS-LGA,0,0,480,2,1.000",
    "BOS-LGA,1,3,720,3,1.500",
    "BOS-LGA,5,5,720,1,0.500",
    "BOS-LGA,59,59,720,1,0.500",
    "BOS-DCA,0,0,720,1,0.500",
  ]
}

test "a plan with no checks has no lines" { expect schedule(plan_for([])).is_empty() }
