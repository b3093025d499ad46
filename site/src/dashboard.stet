// The page's state: which searches were invented or opened, and which of them are in focus.
import ./invented_searches { InventedSearches }
import ./rules/brush { Drag }
import ./rules/destinations { invented_routes }
import ./rules/focus { Days, Focus }
import ./rules/invent { invented_dates }
import ./rules/log { Log, RowCounts }
import ./rules/network { DaysOut, Route }
import ./rules/survey { Survey }
import ./rules/tally { tally }

pub data LogFile { name: Text, log: Log, counts: RowCounts }

pub var seed = 1

// While a file is open, its searches take the place of the invented ones.
pub var file: LogFile? = none
pub var focus = Focus {}

// The pointer that is brushing the days, if one is, and what it has hold of.
var brushing: (Int, Drag)? = none

pub live is_brushing = @brushing is not none
pub live routes = @file?.log.routes else invented_routes
pub live dates = @file?.log.dates else invented_dates
pub live searches = @file?.log.searches else InventedSearches.searches(@seed)
pub live survey = Survey(@searches)
pub live focused = @focus.select(@searches)
pub live fares = @focus.fares(@routes.size)
pub live total = tally(@focused)

pub fn invent_again() {
  if @file is not none { set_file(none) }
  @seed += 1
}

// A route's number means another route from now on. A drag ends too, or giving it up would bring
// back the old days.
pub fn set_file(take next: LogFile?) {
  @file = next
  @focus = Focus {}
  @brushing = none
}

pub fn toggle_route(route: Route) { @focus.toggle(route) }
pub fn show(next: Focus) { @focus = next }
pub fn show_days(days: Days) { @focus.days = days }

// A second finger takes over from the first.
pub fn start_drag(pointer: Int, day: DaysOut) {
  cancel_drag()
  @brushing = (pointer, Drag(@focus.days, day))
}

pub fn drag_to(pointer: Int, day: DaysOut) {
  (holder, drag) = @brushing else return
  days = drag.days_at(day)
  if pointer == holder and days != @focus.days { show_days(days) }
}

pub fn finish_drag(pointer: Int, day: DaysOut) {
  drag_to(pointer, day)
  if @brushing is some((holder, _)) and pointer == holder { @brushing = none }
}

pub fn cancel_drag() {
  (_, drag) = @brushing else return
  show_days(drag.before)
  @brushing = none
}
