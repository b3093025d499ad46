// What dragging across the days does to the range that's in focus.
import ./focus { Days, all_days }
import ./network { DaysOut, days_on_sale, last_day }

// A drag either stretches a range out from one fixed day, or slides the whole range along.
type Grip = stretch(anchor: DaysOut) | slide(from: DaysOut)

// `before` is the range to go back to if the drag is interrupted.
pub type Drag { pub readonly before: Days, grip: Grip }

// A press on either end of the range moves that end, and one between them moves both. Anywhere
// else it starts a new range.
pub fn Drag.new(before: Days, pressed: DaysOut) -> Drag {
  grip: Grip = if before == all_days or not before.has(pressed) {
    :stretch(pressed)
  } else if pressed == before.first {
    :stretch(before.last)
  } else if pressed == before.last {
    :stretch(before.first)
  } else {
    :slide(pressed)
  }

  Drag { before, grip }
}

pub fn Drag.days_at(self, day: DaysOut) -> Days {
  claim never panics
  claim if @grip is :slide(_) { result.size() == @before.size() }
  claim if @grip is :stretch(anchor) { result.has(anchor) and result.has(day) }

  match @grip {
    :stretch(anchor) => Days { first: min(anchor, day), last: max(anchor, day) }
    :slide(from) => {
      shift = (day - from).clamp(-@before.first, last_day - @before.last)
      Days { first: @before.first + shift, last: @before.last + shift }
    }
  }
}

// The day that's `x` pixels across a map of this width. Past either edge, it's the nearest day.
pub fn day_under(x: F64, width: F64) -> DaysOut {
  (x / max(width, 1.0) * F64(days_on_sale)).floor().to_int_clamped(0, last_day)
}
