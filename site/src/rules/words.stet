// How figures are put into words.
import ./focus { Days, Focus, all_days }
import ./network { RouteName }

// A share is only shown as none, or as the whole, if that's what it is.
pub fn percent(share: F64?) -> Text {
  known = share else return "unknown"
  rounded = (known * 100.0).to_fixed(1)
  if rounded == "0.0" and known > 0.0 { return "< 0.1%" }
  if rounded == "100.0" and known < 1.0 { return "> 99.9%" }
  "{rounded}%"
}

// Rounds to the nearest dollar, but not to nothing.
pub fn dollars(cents: Int) -> Text {
  if 0 < cents < 50 { "less than $1" } else { "${((cents + 50) / 100).with_commas()}" }
}

pub fn exact_dollars(cents: Int) -> Text {
  "${(cents / 100).with_commas()}.{(cents % 100).zero_pad(2)}"
}

pub fn signed_dollars(cents: Int) -> Text {
  sign = if cents > 0 { "+" } else if cents < 0 { "−" } else { "" }
  sign + exact_dollars(cents.abs())
}

// An estimate that's too small to show is told apart from none at all.
fn is_too_small(estimate: F64, unit: F64) -> Bool { 0.0 < estimate < unit / 2.0 }

pub fn tenths(estimate: F64?) -> Text {
  known = estimate else return "unknown"
  if is_too_small(known, 0.1) { "< 0.1" } else { known.to_fixed(1) }
}

pub fn hundredths(estimate: F64?) -> Text {
  known = estimate else return "unknown"
  if is_too_small(known, 0.01) { "< 0.01" } else { known.to_fixed(2) }
}

pub fn roughly(estimate: F64) -> Text {
  if is_too_small(estimate, 0.1) { "under 0.1" } else { "about {estimate.to_fixed(1)}" }
}

pub fn interval(minutes: Int) -> Text {
  if minutes < 60 { return "{minutes} min" }
  if minutes % 60 == 0 { "{minutes / 60} h" } else { "{minutes / 60} h {minutes % 60} min" }
}

pub fn day_span(days: Days) -> Text {
  if days.first == days.last { return "{days.first.with_noun("day", "days")} out" }
  "{days.first}–{days.last} days out"
}

pub fn focus_title(focus: Focus, names: [RouteName]) -> Text {
  days = if focus.days == all_days { "any day" } else { day_span(focus.days) }
  "{route_list(focus, names)}, {days}"
}

fn route_list(focus: Focus, names: [RouteName]) -> Text {
  if focus.picked.is_empty() { return "All routes" }
  match focus.routes(names.size) {
    [only] => names[only].title()
    [first, second] => "{names[first].title()} and {names[second].title()}"
    else => "{focus.picked.size} routes"
  }
}
