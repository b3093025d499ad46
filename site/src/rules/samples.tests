// Searches for tests, each of which was quoted at $200.
import ./destinations { Destination }
import ./network { DaysOut, QuoteAge, Route }
import ./search { Checkout, Search }

pub const new_york = Destination.new_york.route()
pub const washington = Destination.washington.route()
pub const orlando = Destination.orlando.route()
pub const miami = Destination.miami.route()
pub const denver = Destination.denver.route()
pub const london = Destination.london.route()
pub const lisbon = Destination.lisbon.route()

pub fn left(route: Route = london, days_out: DaysOut = 10, age: QuoteAge = 60) -> Search {
  Search { route, days_out, quote_age: age, quoted: 20_000 }
}

// The fare moved by this many dollars, and the shopper added nothing.
pub fn moved(
  dollars: Int,
  is_booked: Bool = false,
  route: Route = london,
  days_out: DaysOut = 10,
  age: QuoteAge = 60,
) -> Search {
  checkout = Checkout { final_price: 20_000 + dollars * 100, is_booked }
  Search { ..left(route: route, days_out: days_out, age: age), checkout }
}

pub fn billed(checkout: Checkout) -> Search { Search { ..left(), checkout } }
