// What mustn't sway the plan, tried all the way from the searches to the schedule that's
// downloaded.
import ./checks { checks_to_rank }
import ./destinations { invented_routes }
import ./focus { Focus }
import ./invent { invent }
import ./minimum { Minimum }
import ./network { fare_id }
import ./plan { Plan, Ranking }
import ./risk { risks }
import ./samples { billed, left, london, miami, moved }
import ./schedule { schedule, to_csv }
import ./search { Checkout, Search }
import ./survey { Survey }

fn plan_from(searches: [Search], budget: Size, minimum: Minimum = :no_minimum) -> Plan {
  checks = checks_to_rank(risks(Survey(searches), 28), 28, minimum, invented_routes.size)
  Plan(Ranking(checks).within(Focus {}), budget)
}

fn advice(searches: [Search], budget: Size, minimum: Minimum = :no_minimum) -> (Plan, Text) {
  plan = plan_from(searches, budget, minimum: minimum)
  (plan, to_csv(schedule(plan), invented_routes, Survey(searches), 28))
}

// Bills a checkout again with these extras and this move of the fare, in cents.
fn rebilled(
  search: Search,
  change: Int,
  bags: Int = 0,
  seats: Int = 0,
  exchange: Int = 0,
) -> Search {
  final_price = search.quoted + change + bags + seats + exchange
  Search { ..search, checkout: Checkout { final_price, bags, seats, exchange } }
}

// Few routes and days are used, so that the shoppers share pools and compete for the checks.
type Day = Int where 0 <= it <= 4
type Change = Int where -5000 <= it <= 5000
type Extra = Int where 0 <= it <= 9000

data Shopper {
  is_miami: Bool,
  day: Day,
  change: Change?,
  bags: Extra,
  seats: Extra,
  exchange: Change,
}

fn Shopper.quote(self) -> Search {
  left(route: if @is_miami { miami } else { london }, days_out: @day)
}

test "extras, drops and unknown quotes leave the plan alone" (
  shoppers: List<Shopper>,
  budget: u8,
  minimum: Minimum,
) {
  var bare = List<Search>()
  var loaded = List<Search>()
  var dropped = List<Search>()
  var crowded = List<Search>()
  for shopper in shoppers {
    quote = shopper.quote()
    crowded.push(quote)
    change = shopper.change else continue
    rise = max(change, 0)
    bare.push(rebilled(quote, rise))
    crowded.push(rebilled(quote, rise))
    dropped.push(rebilled(quote, change))
    loaded.push(
      rebilled(quote, rise, bags: shopper.bags, seats: shopper.seats, exchange: shopper.exchange)
    )
  }

  usual = advice(bare, budget)
  expect advice(loaded, budget) == usual
  expect advice(dropped, budget) == usual
  expect advice(crowded, budget) == usual

  with_minimum = advice(bare, budget, minimum: minimum)
  for searches in [loaded, dropped, crowded] {
    expect advice(searches, budget, minimum: minimum) == with_minimum
  }

  // A planner that ignored the rises too would pass the rest.
  has_rise = shoppers.any(it => (it.change else 0) > 0)
  expect (usual.0.checks.sum() > 0) == (has_rise and budget > 0)
}

test "four weeks of searches give the plan that their bare rises and held fares do" {
  searches = invent(1)
  bare = searches.filter_map(search => {
    paid = try search.checkout
    rebilled(
      search,
      max(paid.final_price - paid.bags - paid.seats - paid.exchange - search.quoted, 0),
    )
  })

  expect plan_from(bare, 600).checks.sum() == 600
  expect advice(searches, 600) == advice(bare, 600)
}

test "a higher bill earns no check, and a rise earns them however it's hidden" {
  dearer = billed(Checkout { final_price: 26_000, bags: 3500, seats: 1800, exchange: 700 })
  expect plan_from([dearer], 100).checks.sum() == 0

  cheaper = billed(Checkout { final_price: 19_900, exchange: -600 })
  searches = [cheaper] + List.filled(50, moved(-90)) + List.filled(500, left())
  expect plan_from(searches, 3).checks[fare_id(london, 9)..=fare_id(london, 11)] == [1, 1, 1]
}
