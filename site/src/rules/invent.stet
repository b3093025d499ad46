// Inventing four weeks of searches. The same seed always gives the same shoppers.
import random { Rng }
import ./destinations { Destination }
import ./market { Character, Market, character }
import ./network { FareId, day_of, days_on_sale, minutes_a_day, route_of }
import ./search { Checkout, Search }

// How many dates the invented searches were made on.
pub const invented_dates = 28

const invented_fares = Destination.all.size * days_on_sale
const searches_a_day = 4000
const checkout_share = 0.42

pub fn invent(seed: Int) -> List<Search> {
  invent_with_refreshes(seed, List.filled(invented_fares, minutes_a_day))
}

// `intervals` has the minutes between each fare's refreshes. They change the ages of the quotes
// and nothing else that's drawn, so the same four weeks can be replayed under another schedule.
pub fn invent_with_refreshes(seed: Int, intervals: [Int]) -> List<Search> {
  var rng = random.new(seed), searches = List<Search>()
  market = Market(edit rng)
  for fare, volume in volumes(market) {
    for _ in 0..volume {
      searches.push(invent_search(edit rng, market, fare, intervals[fare]))
    }
  }

  searches
}

fn destination_of(fare: FareId) -> Destination { Destination.all[route_of(fare)] }

// How many searches each fare gets.
fn volumes(market: Market) -> List<Int> {
  demands =
    List.filled_by(invented_fares, fare => market.demand(destination_of(fare), day_of(fare)))
  scale = F64(invented_dates * searches_a_day) / demands.sum()
  demands.map(demand => whole(demand * scale))
}

fn invent_search(edit rng: Rng, market: Market, fare: FareId, interval: Int) -> Search {
  (route, days_out) = (route_of(fare), day_of(fare))
  traits = character(destination_of(fare))
  quote_age = whole((rng.float() * F64(interval)).floor())
  late_premium = 1.0 + 0.7 * (-F64(days_out) / 9.0).exp()
  quoted = 100 * whole(traits.dollars * late_premium * (0.8 + 0.4 * rng.float()))
  search = Search { route, days_out, quote_age, quoted }
  if not rng.chance(checkout_share) { return search }

  change = invent_change(edit rng, market, destination_of(fare), search)
  Search { ..search, checkout: invent_checkout(edit rng, traits, quoted, change) }
}

// A quote is wrong if the fare last moved after the quote was made.
fn invent_change(edit rng: Rng, market: Market, route: Destination, search: Search) -> Int {
  days_since_move = exponential(edit rng) / market.changes_a_day(route, search.days_out)
  is_upward = rng.chance(market.upward_share(route, search.days_out))
  fraction = min(0.02 + 0.11 * exponential(edit rng), 0.6)
  if days_since_move * F64(minutes_a_day) >= F64(search.quote_age) { return 0 }

  dollars = F64(search.quoted / 100) * fraction
  100 * if is_upward { whole(dollars) } else { -whole(0.7 * dollars) }
}

fn invent_checkout(edit rng: Rng, traits: Character, quoted: Int, change: Int) -> Checkout {
  fare = quoted + change
  bags = if rng.chance(0.34) { 3500 * rng.between(1, 2) } else { 0 }
  seats = if rng.chance(0.27) { 100 * rng.between(9, 49) } else { 0 }
  exchange = if rng.chance(traits.abroad) {
    whole(F64(fare) * (0.05 * rng.float() - 0.015))
  } else {
    0
  }

  is_booked = rng.chance(booking_chance(traits, F64(change) / 100.0))
  Checkout { final_price: fare + bags + seats + exchange, bags, seats, exchange, is_booked }
}

// Any rise puts some shoppers off, and a large one nearly all. A drop wins only a few more.
fn booking_chance(traits: Character, dollars: F64) -> F64 {
  if dollars > 0.0 { return 0.04 + 0.48 * (-dollars / traits.patience).exp() }
  0.62 + 0.14 * (1.0 - (dollars / traits.patience).exp())
}

fn exponential(edit rng: Rng) -> F64 { -(1.0 - rng.float()).ln() }

fn whole(number: F64) -> Int {
  number.round().to_int() else panic("an invented number is finite")
}
