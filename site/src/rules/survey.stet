// The searches counted fare by fare, which is what the map and the plan are made from.
import ./focus { Days, Focus }
import ./network { DaysOut, FareId, Route, day_of, fare_count, fare_id, last_day, route_of }
import ./search { Search }
import ./tally { Tally, combine, tally_groups }

pub type Survey { by_fare: List<Tally> } where by_fare.size == fare_count

pub fn Survey.new(searches: [Search]) -> Survey {
  Survey { by_fare: tally_groups(searches, fare_count, it => fare_id(it.route, it.days_out)) }
}

pub fn Survey.over(self, route: Route, days: Days) -> Tally {
  combine(@by_fare[fare_id(route, days.first)..fare_id(route, days.last) + 1])
}

// Counts one day over all the routes that are in focus, whichever days are.
pub fn Survey.on_day(self, focus: Focus, day: DaysOut) -> Tally {
  combine(focus.routes().map(route => @by_fare[fare_id(route, day)]))
}

// One fare has too few checkouts to judge it by, so it's pooled with the days around it. The pool
// is wider far from departure, where searches are scarce and one day is much like the next.
pub fn pool_around(day: DaysOut) -> Days {
  claim result.has(day)

  reach = 1 + day / 15
  Days { first: max(day - reach, 0), last: min(day + reach, last_day) }
}

pub fn Survey.pooled(self, fare: FareId) -> Tally {
  @over(route_of(fare), pool_around(day_of(fare)))
}
