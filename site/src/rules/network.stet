// An airline's network. It sells one fare for each route and each day of departure.

pub const most_routes = 50

// A route is known by its place in the list of the airline's RouteNames.
pub type Route = Int where 0 <= it < most_routes
pub type RouteCount = Int where 0 <= it <= most_routes

// The two ends are airport codes. Only an invented route has a city.
pub data RouteName { origin: Text, destination: Text, city: Text? = none }

pub fn RouteName.code(self) -> Text { "{@origin}-{@destination}" }
pub fn RouteName.title(self) -> Text { @city else @code() }

pub const days_on_sale = 60
pub const last_day = days_on_sale - 1
pub const minutes_a_day = 24 * 60

// The days that are left before departure, where 0 is a flight that leaves today.
pub type DaysOut = Int where 0 <= it <= last_day

// Every fare is reloaded once a day, so no quote is older than that.
pub type QuoteAge = Int where 0 <= it < minutes_a_day

// The fares are numbered route by route, so that a list can hold something for each of them. There
// are numbers for the largest network, and those that a smaller one leaves over have no searches.
pub const fare_count = most_routes * days_on_sale

pub type FareId = Int where 0 <= it < fare_count

pub fn fare_id(route: Route, day: DaysOut) -> FareId {
  claim route_of(result) == route and day_of(result) == day

  route * days_on_sale + day
}

pub fn route_of(fare: FareId) -> Route { fare / days_on_sale }
pub fn day_of(fare: FareId) -> DaysOut { fare % days_on_sale }
