// One standard for how often last-minute fares are refreshed, on every route.
import ./network { FareId, RouteCount, day_of, route_of }

// `checks` is what each last-minute fare takes in a day.
pub table Minimum | label: Str   | checks: Size {
  no_minimum      | "No minimum" | 0
  twelve_hours    | "12 hours"   | 1
  eight_hours     | "8 hours"    | 2
  six_hours       | "6 hours"    | 3
  four_hours      | "4 hours"    | 5
  two_hours       | "2 hours"    | 11
  one_hour        | "1 hour"     | 23
}

pub fn is_last_minute(fare: FareId) -> Bool { day_of(fare) <= 2 }

// The numbers that a smaller network leaves over aren't fares on sale, so they're owed nothing.
pub fn Minimum.checks_for(self, fare: FareId, route_count: RouteCount) -> Size {
  claim if fare % 60 > 2 or fare >= 60 * route_count { result == 0 }

  if is_last_minute(fare) and route_of(fare) < route_count { @checks } else { 0 }
}
