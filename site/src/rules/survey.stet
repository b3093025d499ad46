// The searches counted fare by fare, which is what the map and the plan are made from.
import ./focus { Days, Focus }
import ./network {
  DaysOut, FareId, Route, day_of, fare_count, fare_id, last_day, most_routes, route_of,
}
import ./search { Search }
import ./tally { Tally, combine, parts_describe_the_whole, same_searches, tally_groups }

// `searches` isn't stored. It lets a claim say which searches a tally has to describe.
pub type Survey { by_fare: List<Tally>, pub readonly searches: ProofOnly<List<Search>> }
  where by_fare.size == fare_count
  claim @searches.size <= Int.max_value()
  claim every fare in 0..fare_count {
    @by_fare[fare].describes(@searches, it => fare_id(it.route, it.days_out) == fare)
  }

pub fn Survey.new(searches: [Search]) -> Survey {
  claim result.searches == searches

  Survey {
    by_fare: tally_groups(searches, fare_count, it => fare_id(it.route, it.days_out)),
    searches: proof_only(searches),
  }
}

pub fn Survey.over(self, route: Route, days: Days) -> Tally {
  claim result.describes(
    @searches,
    it => it.route == route and days.first <= it.days_out <= days.last,
  )

  first = fare_id(route, days.first)
  parts = @by_fare[first..fare_id(route, days.last) + 1]
  total = combine(parts)
  proof parts_describe_the_whole(
    total,
    parts,
    @searches,
    it => fare_id(it.route, it.days_out) - first,
  )
  total
}

// Counts one day over all the routes that are in focus, whichever days are.
pub fn Survey.on_day(self, focus: Focus, day: DaysOut) -> Tally {
  claim result.describes(@searches, it => it.days_out == day and focus.has_route(it.route))

  routes = focus.routes(most_routes)
  parts = routes.map(route => @by_fare[fare_id(route, day)])
  total = combine(parts)
  prove every i, route in routes {
    parts[i].describes(@searches, it => place_among(routes, day, it) == i)
  } by {
    same_searches(
      parts[i],
      @searches,
      it => fare_id(it.route, it.days_out) == fare_id(route, day),
      it => place_among(routes, day, it) == i,
    )
  }

  proof parts_describe_the_whole(total, parts, @searches, it => place_among(routes, day, it))
  proof same_searches(
    total,
    @searches,
    it => 0 <= place_among(routes, day, it) < parts.size,
    it => it.days_out == day and focus.has_route(it.route),
  )
  total
}

spec fn place_among(routes: [Route], day: DaysOut, search: Search) -> Int {
  if search.days_out == day { routes.find(search.route) else -1 } else { -1 }
}

// One fare has too few checkouts to judge it by, so it's pooled with the days around it. The pool
// is wider far from departure, where searches are scarce and one day is much like the next.
pub fn pool_around(day: DaysOut) -> Days {
  claim result.has(day)
  claim day - 4 <= result.first and result.last <= day + 4

  reach = 1 + day / 15
  Days { first: max(day - reach, 0), last: min(day + reach, last_day) }
}

pub spec fn is_pooled_with(search: Search, fare: FareId) -> Bool {
  search.route == route_of(fare) and pool_around(day_of(fare)).has(search.days_out)
}

pub spec fn pooled_rises(searches: [Search], fare: FareId) -> Int {
  searches.count(it => is_pooled_with(it, fare) and it.outcome() == :rose)
}

pub spec fn pooled_checkouts(searches: [Search], fare: FareId) -> Int {
  searches.count(it => is_pooled_with(it, fare) and it.checkout is not none)
}

pub fn Survey.pooled(self, fare: FareId) -> Tally {
  claim result.describes(@searches, it => is_pooled_with(it, fare))

  @over(route_of(fare), pool_around(day_of(fare)))
}

// Nothing is known of a fare with no checkout in its pool, which isn't the same as having no rises.
pub fn Survey.is_unknown(self, fare: FareId) -> Bool {
  claim result == (pooled_checkouts(@searches, fare) == 0)

  @pooled(fare).checkouts() == 0
}

pub fn Survey.count_unknown(self, fares: [FareId]) -> Size {
  claim result == fares.count(fare => pooled_checkouts(@searches, fare) == 0)

  fares.count(fare => @is_unknown(fare))
}
