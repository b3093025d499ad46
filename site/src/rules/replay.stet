// Putting a plan to the test, by running the same shoppers past quotes that it has refreshed.
import ./focus { Focus }
import ./invent { invent_with_refreshes }
import ./tally { Tally, tally }

// Everything that a replay's result depends on.
pub data Trial { seed: Int, focus: Focus, intervals: List<Int> }

pub fn Trial.run(self) -> Tally {
  tally(@focus.select(invent_with_refreshes(@seed, @intervals)))
}
