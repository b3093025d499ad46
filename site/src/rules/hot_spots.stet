// Finding the weeks in which a checkout is likeliest to meet a rise.
import ./focus { Days, Focus }
import ./network { Route, days_on_sale, most_routes }
import ./survey { Survey }

// With fewer checkouts than this, a high share could easily be luck.
pub const least_checkouts = 100

pub data HotSpot { route: Route, days: Days, share: F64 }

pub fn HotSpot.focus(self) -> Focus { Focus { picked: [@route], days: @days } }

// The worst come first. A route is named only once, since its next worst week would overlap.
pub fn hot_spots(counted: Survey, count: Size) -> List<HotSpot> {
  var spots = List.filled_by(most_routes, route => worst_week(counted, route)).filter_map(it => it)
  spots.sort_with((a, b) => a.share > b.share)
  spots.truncate(count)
  spots
}

fn worst_week(counted: Survey, route: Route) -> HotSpot? {
  var worst: HotSpot? = none
  for first in 0..=days_on_sale - 7 {
    days = Days { first, last: first + 6 }
    week = counted.over(route, days)
    share = week.rise_share() else continue
    if week.checkouts() >= least_checkouts and share > (worst?.share else 0.0) {
      worst = HotSpot { route, days, share }
    }
  }

  worst
}
