// The routes and the days before departure that the person has chosen to look at.
import ./network { DaysOut, FareId, Route, RouteCount, fare_id, last_day }
import ./search { Search }

// Both ends are included.
pub data Days { first: DaysOut, last: DaysOut } where first <= last

pub const all_days = Days { first: 0, last: last_day }

pub fn Days.has(self, day: Int) -> Bool { @first <= day <= @last }
pub fn Days.size(self) -> Int { @last - @first + 1 }

// While no route is picked, all of them are in focus.
pub data Focus { picked: List<Route> = [], days: Days = all_days }

pub fn Focus.has_route(self, route: Route) -> Bool { @picked.is_empty() or @picked.has(route) }

pub fn Focus.has(self, route: Route, day: Int) -> Bool { @days.has(day) and @has_route(route) }

pub fn Focus.routes(self, route_count: RouteCount) -> List<Route> {
  claim every route: Route {
    result.has(route) == (route < route_count and (@picked.is_empty() or @picked.has(route)))
  }

  // No route is listed twice, even if it was picked twice.
  claim every later in 0..result.size {
    every earlier in 0..later { result[earlier] != result[later] }
  }

  List<Route>.filled_by(route_count, route => route).filter(route => @has_route(route))
}

pub fn Focus.fares(self, route_count: RouteCount) -> List<FareId> {
  @routes(route_count)
    .flat_map(route => List.filled_by(@days.size(), i => fare_id(route, @days.first + i)))
}

pub fn Focus.is_everything(self) -> Bool { @picked.is_empty() and @days == all_days }

pub fn Focus.toggle(edit self, route: Route) {
  if @picked.has(route) { @picked.retain(other => other != route) } else { @picked.push(route) }
}

pub fn Focus.select(self, searches: [Search]) -> List<Search> {
  claim result == searches.filter(it => {
    @days.first <= it.days_out <= @days.last and (@picked.is_empty() or @picked.has(it.route))
  })

  searches.filter(search => @has(search.route, search.days_out))
}
