// A slow, plain planner, which page tests compare with the plan on the page. It hands out one check
// at a time, to whichever fare gains most from it.
import ./plain
import ./rules/destinations { Destination }
import ./rules/search { Search }

pub data Fare {
  route: Destination,
  day: Int,
  is_known: Bool,
  surprises: F64,
  pace: F64,
  checks: Int = 0,
}

fn stale(rises: F64) -> F64 { 1.0 - (1.0 - (-rises).exp()) / rises }

pub fn Fare.avoided_by(self, checks: Int) -> F64 {
  if @surprises == 0.0 { return 0.0 }
  @surprises * (1.0 - stale(@pace / F64(checks + 1)) / stale(@pace))
}

pub fn Fare.avoided(self) -> F64 { @avoided_by(@checks) }

pub fn fares(
  searches: [Search],
  routes: [Destination],
  first: Int,
  last: Int,
  dates: Int = 28,
) -> List<Fare> {
  var found = List<Fare>()
  for route in routes {
    on_route = plain.within(searches, [route], 0, 59)
    for day in first..=last {
      (from, to) = (max(day - 1 - day / 15, 0), min(day + 1 + day / 15, 59))
      pool = plain.within(on_route, [route], from, to)
      rises = F64(plain.rises(pool))
      share = rises / F64(plain.changes(pool).size)
      var pace = 2.0 * share
      if rises > 0.0 {
        for _ in 0..200 { pace *= share / stale(pace) }
      }

      is_known = pool.any(it => it.checkout is not none)
      found.push(Fare {
        route,
        day,
        is_known,
        surprises: rises / F64(dates * (to - from + 1)),
        pace,
      })
    }
  }

  found
}

pub fn spend(take unplanned: List<Fare>, budget: Int) -> List<Fare> {
  var planned = unplanned
  for _ in 0..budget {
    best = planned.find_max_by(it => it.avoided_by(it.checks + 1) - it.avoided()) else break
    planned[best].checks += 1
  }

  planned
}

// Last-minute fares come first, and of those, whichever has the fewest checks and then gains most.
pub fn spend_with_minimum(take unplanned: List<Fare>, budget: Int, hours: Int) -> List<Fare> {
  var planned = unplanned, left = budget
  for checks in 0..24 / hours - 1 {
    while left > 0 {
      best = planned.find_max_by(it => {
        is_due = it.day < 3 and it.checks == checks
        if is_due { it.avoided_by(checks + 1) - it.avoided() } else { -1.0 }
      }) else break

      if planned[best].day >= 3 or planned[best].checks > checks { break }
      planned[best].checks += 1
      left -= 1
    }
  }

  spend(planned, left)
}

// Each known fare gets an equal part of the budget, up to a check an hour. Part of a check avoids
// that part of what the whole one would.
pub fn avoided_evenly(all: [Fare], budget: Int) -> F64? {
  known = all.filter(it => it.is_known)
  if known.is_empty() { return none }

  share = min(F64(budget) / F64(known.size), 23.0)
  (whole, part) = (share.floor().to_int_clamped(0, 23), share - share.floor())
  known.sum(it => (1.0 - part) * it.avoided_by(whole) + part * it.avoided_by(whole + 1))
}
