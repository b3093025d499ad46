// Estimating how many surprises a fare causes, and how many each price check would avoid.
//
// A surprise is a checkout that meets a rise. The model is that rises come at random at a steady
// pace, and that shoppers arrive evenly between two refreshes.
import ./invent { days_logged }
import ./network { FareId, day_of, fare_count }
import ./survey { Survey, pool_around }

// With the daily reload, this many checks refresh a fare every hour.
pub const most_checks = 23

// `surprises` is how many a day there are with only the daily reload, and `pace` is how many times
// a day the fare rises.
pub data Risk { surprises: F64, pace: F64 }

// This is told nothing about drops or unknown quotes, so neither can offset a rise.
pub fn Risk.new(rises: Int, checkouts: Int, fares_pooled: Int) -> Risk {
  if rises == 0 { return Risk { surprises: 0.0, pace: 0.0 } }

  Risk {
    surprises: F64(rises) / F64(fares_pooled * days_logged),
    pace: pace_for(F64(rises) / F64(checkouts)),
  }
}

pub fn risks(counted: Survey) -> List<Risk> {
  List.filled_by(fare_count, fare => {
    pool = counted.pooled(fare)
    Risk(pool.rises, pool.checkouts(), pool_around(day_of(fare)).size())
  })
}

// The surprises a day that are left once the fare gets this many evenly spaced checks.
pub fn Risk.surprises_with(self, checks: Int) -> F64 {
  if @surprises == 0.0 { return 0.0 }
  @surprises * stale_share(@pace / F64(checks + 1)) / stale_share(@pace)
}

// The share of shoppers who get a stale quote, if this many rises are expected between refreshes.
fn stale_share(rises: F64) -> F64 { 1.0 + (-rises).expm1() / rises }

// Finds by halving the pace at which one reload a day gives this share of stale quotes.
fn pace_for(share: F64) -> F64 {
  var low = 0.0, high = 48.0
  for _ in 0..40 {
    middle = (low + high) / 2.0
    if stale_share(middle) < share { low = middle } else { high = middle }
  }

  high
}

// The surprises that a check avoids are counted in millionths, so that they add up exactly.
pub type Worth = Int where 0 <= it <= 1_000_000_000_000

pub fn in_surprises(millionths: Int) -> F64 { F64(millionths) / 1_000_000.0 }

// A check that could be made every day. `nth` is 1 for its fare's first check.
pub data Check { fare: FareId, nth: Int, worth: Worth }

// Every check that would avoid anything. A fare's later checks are worth less than its earlier
// ones.
pub fn useful_checks(by_fare: [Risk]) -> List<Check> {
  var checks = List<Check>()
  for fare, risk in by_fare {
    for nth in 1..=most_checks {
      avoided = risk.surprises_with(nth - 1) - risk.surprises_with(nth)
      worth = (avoided * 1_000_000.0).round().to_int() else panic("an estimate is finite")
      if worth > 0 { checks.push(Check { fare, nth, worth }) }
    }
  }

  checks
}
