// The invented airline's network. It sells one fare for each route and each day of departure.

// Every route leaves from Boston.
pub table Route | code: Str | city: Str {
  new_york      | "LGA"     | "New York"
  washington    | "DCA"     | "Washington"
  chicago       | "ORD"     | "Chicago"
  orlando       | "MCO"     | "Orlando"
  miami         | "MIA"     | "Miami"
  denver        | "DEN"     | "Denver"
  seattle       | "SEA"     | "Seattle"
  reykjavik     | "KEF"     | "Reykjavík"
  london        | "LHR"     | "London"
  lisbon        | "LIS"     | "Lisbon"
}

pub const days_on_sale = 60
pub const last_day = days_on_sale - 1
pub const minutes_a_day = 24 * 60

// The days that are left before departure, where 0 is a flight that leaves today.
pub type DaysOut = Int where 0 <= it <= last_day

// Every fare is reloaded once a day, so no quote is older than that.
pub type QuoteAge = Int where 0 <= it < minutes_a_day

// The fares are numbered route by route, so that a list can hold something for each of them.
pub const fare_count = Route.all.size * days_on_sale

pub type FareId = Int where 0 <= it < fare_count

pub fn fare_id(route: Route, day: DaysOut) -> FareId {
  claim route_of(result) == route and day_of(result) == day

  Int(route) * days_on_sale + day
}

pub fn route_of(fare: FareId) -> Route { Route.all[fare / days_on_sale] }
pub fn day_of(fare: FareId) -> DaysOut { fare % days_on_sale }
