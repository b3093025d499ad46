// The hidden truth behind the invented searches. Only the inventor reads it, and the dashboard has
// to work everything out from the searches, as it would with real ones.
import random
import ./destinations { Destination }

// - `demand` weighs the route against the others, and `lead` is its usual days before departure.
// - `churn` is how often a fare changes in a day, and `upward` is the share of changes that rise.
// - `patience` is the rise, in dollars, that loses about two thirds of the remaining bookings.
// - `abroad` is the share of shoppers who pay in another currency.
pub data Character {
  demand: F64,
  lead: F64,
  dollars: F64,
  churn: F64,
  upward: F64,
  patience: F64,
  abroad: F64 = 0.02,
}

pub table character(route: Destination) -> Character {
  :new_york   => Character { demand: 15.0, lead: 11.0, dollars: 140.0, churn: 0.42, upward: 0.80, patience: 110.0 }
  :washington => Character { demand: 10.0, lead: 13.0, dollars: 160.0, churn: 0.20, upward: 0.78, patience: 120.0 }
  :chicago    => Character { demand: 11.0, lead: 18.0, dollars: 210.0, churn: 0.55, upward: 0.46, patience: 60.0 }
  :orlando    => Character { demand: 12.0, lead: 45.0, dollars: 180.0, churn: 0.16, upward: 0.66, patience: 22.0 }
  :miami      => Character { demand: 10.0, lead: 28.0, dollars: 230.0, churn: 0.32, upward: 0.70, patience: 34.0 }
  :denver     => Character { demand: 8.0, lead: 26.0, dollars: 290.0, churn: 0.15, upward: 0.68, patience: 48.0 }
  :seattle    => Character { demand: 7.0, lead: 26.0, dollars: 340.0, churn: 0.08, upward: 0.62, patience: 60.0 }
  :reykjavik  => Character { demand: 7.0, lead: 60.0, dollars: 390.0, churn: 0.09, upward: 0.55, patience: 45.0, abroad: 0.35 }
  :london     => Character { demand: 12.0, lead: 34.0, dollars: 620.0, churn: 0.36, upward: 0.72, patience: 130.0, abroad: 0.45 }
  :lisbon     => Character { demand: 8.0, lead: 55.0, dollars: 540.0, churn: 0.13, upward: 0.64, patience: 70.0, abroad: 0.35 }
}

// A rush is a week or so in which one route's cheap seats sell out again and again.
data Rush { route: Destination, peak_day: Int }

pub type Market { rushes: List<Rush> }

// Each market has its rushes in other places, so there's something new to find.
pub fn Market.new(edit rng: random.Rng) -> Market {
  var rushes = List<Rush>()
  for route in rng.sample(Destination.all, 2) {
    rushes.push(Rush { route, peak_day: rng.between(14, 42) })
  }

  Market { rushes }
}

// This is 1 at the peak of a rush, and falls to nothing within a few days.
fn Market.rush_at(self, route: Destination, day: Int) -> F64 {
  rush = @rushes.first_where(it => it.route == route) else return 0.0
  (-(F64(day - rush.peak_day) / 4.0).powi(2)).exp()
}

// Fares move most in the last week, as the plane fills.
pub fn Market.changes_a_day(self, route: Destination, day: Int) -> F64 {
  lateness = 0.3 + 3.2 * (-F64(day) / 6.0).exp()
  character(route).churn * lateness + 1.7 * @rush_at(route, day)
}

pub fn Market.upward_share(self, route: Destination, day: Int) -> F64 {
  usual = character(route).upward
  usual + (0.92 - usual) * @rush_at(route, day)
}

pub fn Market.demand(self, route: Destination, day: Int) -> F64 {
  traits = character(route)
  interest = 0.004 + (-F64(day) / traits.lead).exp() / traits.lead
  traits.demand * interest * (1.0 + 0.8 * @rush_at(route, day))
}
