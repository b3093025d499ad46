// Estimating how many surprises a fare causes, and how many each price check would avoid.
//
// A surprise is a checkout that meets a rise. The model is that rises come at random at a steady
// pace, and that shoppers arrive evenly between two refreshes.
import ./minimum { Minimum }
import ./network { FareId, RouteCount, day_of, fare_count }
import ./search { Search }
import ./survey { Survey, is_pooled_with, pool_around }

// With the daily reload, this many checks refresh a fare every hour.
pub const most_checks = 23

// How many dates the searches were made on. Every figure "a day" is over these.
pub type DateCount = Int where it >= 1

// `surprises` is how many a day there are with only the daily reload, and `pace` is how many times
// a day the fare rises.
pub data Risk { surprises: F64, pace: F64 }

// This is told nothing about drops or unknown quotes, so neither can offset a rise.
pub fn Risk.new(rises: Int, checkouts: Int, fares_pooled: Int, dates: DateCount) -> Risk {
  if rises == 0 { return Risk { surprises: 0.0, pace: 0.0 } }

  Risk {
    surprises: F64(rises) / F64(fares_pooled * dates),
    pace: pace_for(F64(rises) / F64(checkouts)),
  }
}

// All that a fare's risk may depend on is the rises and the checkouts in its pool.
pub spec fn pooled_rises(searches: [Search], fare: FareId) -> Int {
  searches.count(it => is_pooled_with(it, fare) and it.outcome() == :rose)
}

pub spec fn pooled_checkouts(searches: [Search], fare: FareId) -> Int {
  searches.count(it => is_pooled_with(it, fare) and it.checkout is not none)
}

pub fn risks(counted: Survey, dates: DateCount) -> List<Risk> {
  claim result.size == fare_count
  claim every fare in 0..fare_count {
    identical(
      result[fare],
      Risk(
        pooled_rises(counted.searches, fare),
        pooled_checkouts(counted.searches, fare),
        pool_around(day_of(fare)).size(),
        dates,
      ),
    )
  }

  List.filled_by(fare_count, fare => {
    pool = counted.pooled(fare)
    prove pool.rises == pooled_rises(counted.searches, fare)
    prove pool.checkouts() == pooled_checkouts(counted.searches, fare)
    Risk(pool.rises, pool.checkouts(), pool_around(day_of(fare)).size(), dates)
  })
}

// With no checkout in a fare's pool, its risk of zero means that nothing is known.
pub fn count_unknown(counted: Survey, fares: [FareId]) -> Size {
  claim result == fares.count(fare => pooled_checkouts(counted.searches, fare) == 0)

  fares.count(fare => counted.pooled(fare).checkouts() == 0)
}

// The surprises a day that are left once the fare gets this many evenly spaced checks.
pub fn Risk.surprises_with(self, checks: Int) -> F64 {
  if @surprises == 0.0 { return 0.0 }
  @surprises * stale_share(@pace / F64(checks + 1)) / stale_share(@pace)
}

// The share of shoppers who get a stale quote, if this many rises are expected between refreshes.
fn stale_share(rises: F64) -> F64 { 1.0 + (-rises).expm1() / rises }

// Finds by halving the pace at which one reload a day gives this share of stale quotes.
fn pace_for(share: F64) -> F64 {
  var low = 0.0, high = 48.0
  for _ in 0..40 {
    middle = (low + high) / 2.0
    if stale_share(middle) < share { low = middle } else { high = middle }
  }

  high
}

// The surprises that a check avoids are counted in whole parts, so that they add up exactly.
pub type Worth = Int where 0 <= it <= 1_000_000_000_000

// A part is a millionth for up to four weeks. In a longer log one rise comes to less a day, so the
// parts are finer, or a check that's worth making would be rounded to nothing.
fn parts_in_a_surprise(dates: DateCount) -> F64 { 1_000_000.0 * F64(dates.ceil_div(28)) }

pub fn in_surprises(parts: Int, dates: DateCount) -> F64 { F64(parts) / parts_in_a_surprise(dates) }

// A check that could be made every day. `nth` is 1 for its fare's first check. A required
// one is needed to meet the minimum for last-minute fares.
pub data Check { fare: FareId, nth: Int, worth: Worth, is_required: Bool = false }

// Even if all of these checks were made, no fare would be refreshed more than hourly.
pub spec fn stays_hourly(checks: [Check]) -> Bool {
  every fare in 0..fare_count { checks.count(check => check.fare == fare) <= most_checks }
}

// Every check that would avoid anything. A fare's later checks are worth less than its earlier
// ones.
pub fn useful_checks(by_fare: [Risk], dates: DateCount) -> List<Check> {
  claim stays_hourly(result)

  wanted_checks(by_fare, dates, :no_minimum, 0)
}

// The useful checks, and any others that the minimum requires on a network of this many routes.
pub fn wanted_checks(
  by_fare: [Risk],
  dates: DateCount,
  minimum: Minimum,
  route_count: RouteCount,
) -> List<Check> {
  claim stays_hourly(result)
  claim every fare in 0..fare_count {
    result.count(check => check.fare == fare and check.is_required)
      == if fare < by_fare.size { minimum.checks_for(fare, route_count) } else { 0 }
  }

  // Only the minimum can call for a check that avoids nothing.
  claim every check in result { check.is_required or check.worth > 0 }

  var checks = List<Check>()
  for fare, risk in by_fare {
    required = minimum.checks_for(fare, route_count)
    for nth in 1..most_checks + 1 {
      invariant every other in 0..fare_count {
        checks.count(check => check.fare == other)
          <= if other < fare { most_checks } else if other == fare { nth - 1 } else { 0 }
      }

      invariant every other in 0..fare_count {
        checks.count(check => check.fare == other and check.is_required)
          == if other < fare {
            minimum.checks_for(other, route_count)
          } else if other == fare {
            min(nth - 1, required)
          } else {
            0
          }
      }

      avoided = risk.surprises_with(nth - 1) - risk.surprises_with(nth)
      worth =
        (avoided * parts_in_a_surprise(dates)).round().to_int() else panic("an estimate is finite")
      is_required = nth <= required
      if worth > 0 or is_required { checks.push(Check { fare, nth, worth, is_required }) }
    }
  }

  checks
}

// However many shoppers leave before checkout, and wherever they do, every risk over the same
// number of dates stays as it was.
pub proof fn unknown_quotes_change_no_risk(a: Survey, b: Survey, dates: DateCount) {
  require a.searches.filter(it => it.checkout is not none)
    == b.searches.filter(it => it.checkout is not none)
  claim identical(risks(a, dates), risks(b, dates))

  prove every fare in 0..fare_count {
    pooled_rises(a.searches, fare) == pooled_rises(b.searches, fare)
      and pooled_checkouts(a.searches, fare) == pooled_checkouts(b.searches, fare)
  } by {
    // Each side is the same as its checkouts alone, and those are equal.
    only_checkouts_are_pooled(a.searches, fare)

    // The same goes for the other side.
    only_checkouts_are_pooled(b.searches, fare)
  }
}

proof fn only_checkouts_are_pooled(searches: [Search], fare: FareId) {
  spec checkouts = searches.filter(it => it.checkout is not none)
  claim pooled_rises(searches, fare) == pooled_rises(checkouts, fare)
  claim pooled_checkouts(searches, fare) == pooled_checkouts(checkouts, fare)
}

// A drop of any size leaves every risk as a held fare would. So does any change of bags, seats or
// currency, since that changes no outcome.
pub proof fn only_rises_change_a_risk(a: Survey, b: Survey, dates: DateCount) {
  require a.searches.size == b.searches.size
  require every i, search in a.searches { rises_alike(search, b.searches[i]) }
  claim identical(risks(a, dates), risks(b, dates))
}

spec fn rises_alike(a: Search, b: Search) -> Bool {
  a.route == b.route
    and a.days_out == b.days_out
    and (a.checkout is none) == (b.checkout is none)
    and (a.outcome() == :rose) == (b.outcome() == :rose)
}
