// The page's state: which searches were invented, and which of them are in focus.
import ./rules/focus { Focus }
import ./rules/invent { invent }
import ./rules/network { Route }
import ./rules/survey { Survey }
import ./rules/tally { tally }

pub var seed = 1
pub var focus = Focus {}

pub live searches = invent(@seed)
pub live survey = Survey(@searches)
pub live focused = @focus.select(@searches)
pub live total = tally(@focused)

pub fn invent_again() { @seed += 1 }
pub fn toggle_route(route: Route) { @focus.toggle(route) }
pub fn show(next: Focus) { @focus = next }
