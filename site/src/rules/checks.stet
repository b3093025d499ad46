// Listing the price checks that a budget could be spent on, and what each is worth.
import ./minimum { Minimum }
import ./network { FareId, RouteCount, fare_count }
import ./risk { Risk }
import ./search { DateCount }
import ./worth { Worth, in_parts }

// With the daily reload, this many checks refresh a fare every hour.
pub const most_checks = 23

// A check that could be made every day. `nth` is 1 for its fare's first check. A required
// one is needed to meet the minimum for last-minute fares.
pub data Check { fare: FareId, nth: Int, worth: Worth, is_required: Bool = false }

// Even if all of these checks were made, no fare would be refreshed more than hourly.
pub spec fn stays_hourly(checks: [Check]) -> Bool {
  every fare in 0..fare_count { checks.count(check => check.fare == fare) <= most_checks }
}

// Every check that would avoid anything, and any others that the minimum requires on a network of
// this many routes. A fare's later checks are worth less than its earlier ones.
pub fn checks_to_rank(
  by_fare: [Risk],
  dates: DateCount,
  minimum: Minimum,
  route_count: RouteCount,
) -> List<Check> {
  claim stays_hourly(result)
  claim every fare in 0..fare_count {
    result.count(check => check.fare == fare and check.is_required)
      == if fare < by_fare.size { minimum.checks_for(fare, route_count) } else { 0 }
  }

  // Only the minimum can call for a check that avoids nothing.
  claim every check in result { check.is_required or check.worth > 0 }

  var checks = List<Check>()
  for fare, risk in by_fare {
    required = minimum.checks_for(fare, route_count)
    for nth in 1..most_checks + 1 {
      invariant every other in 0..fare_count {
        checks.count(check => check.fare == other)
          <= if other < fare { most_checks } else if other == fare { nth - 1 } else { 0 }
      }

      invariant every other in 0..fare_count {
        checks.count(check => check.fare == other and check.is_required)
          == if other < fare {
            minimum.checks_for(other, route_count)
          } else if other == fare {
            min(nth - 1, required)
          } else {
            0
          }
      }

      worth = in_parts(risk.surprises_with(nth - 1) - risk.surprises_with(nth), dates)
      is_required = nth <= required
      if worth > 0 or is_required { checks.push(Check { fare, nth, worth, is_required }) }
    }
  }

  checks
}
