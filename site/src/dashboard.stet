// The page's state: which searches were invented, and which of them are in focus.
import ./rules/focus { Focus }
import ./rules/invent { invent }
import ./rules/tally { tally }

pub var seed = 1
pub var focus = Focus {}

pub live searches = invent(@seed)
pub live focused = @focus.select(@searches)
pub live total = tally(@focused)

pub fn invent_again() { @seed += 1 }
