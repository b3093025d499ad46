// The unit in which checks are ranked and added up. A worth is a whole number of tiny parts of a
// surprise a day, so that worths add up exactly.
import ./search { DateCount }

// What one check avoids.
pub type Worth = Int where 0 <= it <= 1_000_000_000_000

// A part is a millionth for up to four weeks. In a longer log one rise comes to less a day, so the
// parts are finer, or a check that's worth making would be rounded to nothing.
fn parts_in_a_surprise(dates: DateCount) -> F64 { 1_000_000.0 * F64(dates.ceil_div(28)) }

pub fn in_parts(surprises: F64, dates: DateCount) -> Int {
  (surprises * parts_in_a_surprise(dates)).round().to_int() else panic("an estimate is finite")
}

pub fn in_surprises(worth: Int, dates: DateCount) -> F64 { F64(worth) / parts_in_a_surprise(dates) }
