// The tallies behind the two curves: one by the age of the quote, and one by how the fare moved.
import ./search { Search }
import ./tally { Tally, combine, parts_describe_the_whole, same_searches, tally_groups }

pub const hours_a_band = 3
pub const age_bands = 24 / hours_a_band

pub fn by_age(searches: [Search]) -> List<Tally> {
  claim result.size == 8
  claim every band, counted in result {
    counted.describes(searches, it => 180 * band <= it.quote_age < 180 * (band + 1))
  }

  tally_groups(searches, age_bands, search => search.quote_age / (60 * hours_a_band))
}

pub table Move | tick: Str | phrase: Str {
  large_drop   | "−26+"    | "dropped by over $25"
  small_drop   | "−1–25"   | "dropped by up to $25"
  no_move      | "Held"    | "held"
  slight_rise  | "+1–15"   | "rose by up to $15"
  small_rise   | "+16–30"  | "rose by over $15, up to $30"
  medium_rise  | "+31–60"  | "rose by over $30, up to $60"
  large_rise   | "+61–100" | "rose by over $60, up to $100"
  huge_rise    | "+101+"   | "rose by over $100"
}

fn move_for(cents: Int) -> Move {
  claim (result == :no_move) == (cents == 0)
  claim (Int(result) > Int(Move.no_move)) == (cents > 0)

  if cents < -2500 { return :large_drop }
  match cents {
    -2500..=-1 => :small_drop
    0 => :no_move
    1..=1500 => :slight_rise
    1501..=3000 => :small_rise
    3001..=6000 => :medium_rise
    6001..=10_000 => :large_rise
    else => :huge_rise
  }
}

spec fn move_index(search: Search) -> Int {
  if search.fare_change() is some(cents) { Int(move_for(cents)) } else { -1 }
}

// A quote that never reached checkout has no move, so it's in none of these.
pub fn by_move(searches: [Search]) -> List<Tally> {
  claim result.size == Move.all.size
  claim every i, counted in result { counted.describes(searches, it => move_index(it) == i) }

  tally_groups(searches, Move.all.size, search => Int(move_for(try search.fare_change())))
}

// A share that was observed, and the range that the true share is likely to be in.
pub data ObservedShare { share: F64, low: F64, high: F64 }

// This is Wilson's 95% interval, which stays honest for a handful of checkouts.
pub fn observe(counted: Tally, count: Int) -> ObservedShare? {
  claim identical(result?.share, counted.share(count))

  share = try counted.share(count)
  (hits, trials, z) = (F64(count), F64(counted.checkouts()), 1.96)
  middle = (hits + z * z / 2.0) / (trials + z * z)
  reach = z * (hits * (trials - hits) / trials + z * z / 4.0).sqrt() / (trials + z * z)
  ObservedShare { share, low: max(middle - reach, 0.0), high: min(middle + reach, 1.0) }
}

// The tallies of the checkouts where the fare held, and of those where it rose.
pub data Reaction { held: Tally, rose: Tally }

pub fn reaction(moves: [Tally]) -> Reaction {
  Reaction { held: moves[Int(Move.no_move)], rose: combine(moves[Int(Move.slight_rise)..]) }
}

// Drops and unknown quotes are on neither side of the reaction.
pub proof fn reaction_sets_held_against_rose(searches: [Search], moves: [Tally], sides: Reaction) {
  require by_move(searches) returns _ and moves == by_move(searches)
  require reaction(moves) returns _ and sides == reaction(moves)
  claim sides.held.describes(searches, it => it.outcome() == :held)
  claim sides.rose.describes(searches, it => it.outcome() == :rose)

  first = Int(Move.slight_rise)
  same_searches(
    sides.held,
    searches,
    it => move_index(it) == Int(Move.no_move),
    it => it.outcome() == :held,
  )
  parts_describe_the_whole(sides.rose, moves[first..], searches, it => move_index(it) - first)
  same_searches(
    sides.rose,
    searches,
    it => 0 <= move_index(it) - first < Move.all.size - first,
    it => it.outcome() == :rose,
  )
}
