// Estimating how many surprises a fare causes, and how many are left once it gets price checks.
//
// A surprise is a checkout that meets a rise. The model is that rises come at random at a steady
// pace, and that shoppers arrive evenly between two refreshes.
import ./network { day_of, fare_count }
import ./search { DateCount }
import ./survey { Survey, pool_around, pooled_checkouts, pooled_rises }

// `surprises` is how many a day there are with only the daily reload, and `pace` is how many times
// a day the fare rises.
pub data Risk { surprises: F64, pace: F64 }

// This is told nothing about drops or unknown quotes, so neither can offset a rise.
pub fn Risk.new(rises: Int, checkouts: Int, fares_pooled: Int, dates: DateCount) -> Risk {
  if rises == 0 { return Risk { surprises: 0.0, pace: 0.0 } }

  Risk {
    surprises: F64(rises) / F64(fares_pooled * dates),
    pace: pace_for(F64(rises) / F64(checkouts)),
  }
}

pub fn risks(counted: Survey, dates: DateCount) -> List<Risk> {
  claim result.size == fare_count

  // All that a fare's risk may depend on is the rises and the checkouts in its pool.
  claim every fare in 0..fare_count {
    identical(
      result[fare],
      Risk(
        pooled_rises(counted.searches, fare),
        pooled_checkouts(counted.searches, fare),
        pool_around(day_of(fare)).size(),
        dates,
      ),
    )
  }

  List.filled_by(fare_count, fare => {
    pool = counted.pooled(fare)
    prove pool.rises == pooled_rises(counted.searches, fare)
    prove pool.checkouts() == pooled_checkouts(counted.searches, fare)
    Risk(pool.rises, pool.checkouts(), pool_around(day_of(fare)).size(), dates)
  })
}

// The surprises a day that are left once the fare gets this many evenly spaced checks.
pub fn Risk.surprises_with(self, checks: Int) -> F64 {
  if @surprises == 0.0 { return 0.0 }
  @surprises * stale_share(@pace / F64(checks + 1)) / stale_share(@pace)
}

// The share of shoppers who get a stale quote, if this many rises are expected between refreshes.
fn stale_share(rises: F64) -> F64 { 1.0 + (-rises).expm1() / rises }

// No pace would make every quote stale, so the search for one has to stop somewhere. This is a rise
// every half hour, which already outruns hourly checks. It makes 47 quotes in 48 stale, and a fare
// with a higher share is taken to be no faster.
const fastest_pace = 48.0

// Finds by halving the pace at which one reload a day gives this share of stale quotes.
fn pace_for(share: F64) -> F64 {
  var low = 0.0, high = fastest_pace
  for _ in 0..40 {
    middle = (low + high) / 2.0
    if stale_share(middle) < share { low = middle } else { high = middle }
  }

  high
}
