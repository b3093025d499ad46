// Counting searches by their outcome. Every figure on the page starts from a Tally.
import ./search { Search }

part proofs/tally

// Rises and drops are kept in separate fields, and there is no net figure to show.
pub data Tally {
  rises: Int = 0,
  drops: Int = 0,
  held: Int = 0,
  unknown: Int = 0,
  booked: Int = 0,
  cents_up: Int = 0,
  cents_down: Int = 0,
}

// What a tally of the searches that `counts` accepts has to say, with each field worked out by
// itself.
pub spec fn Tally.describes(self, searches: [Search], counts: pure fn(Search) -> Bool) -> Bool {
  @rises == searches.count(it => counts(it) and it.outcome() == :rose)
    and @drops == searches.count(it => counts(it) and it.outcome() == :dropped)
    and @held == searches.count(it => counts(it) and it.outcome() == :held)
    and @unknown == searches.count(it => counts(it) and it.checkout is none)
    and @booked == searches.count(it => counts(it) and it.is_booked())
    and @cents_up
      == searches.sum(it => if counts(it) { max(it.fare_change() else 0, 0) } else { 0 })
    and @cents_down
      == searches.sum(it => if counts(it) { max(-(it.fare_change() else 0), 0) } else { 0 })
}

pub fn Tally.add(edit self, search: Search) {
  // A search that isn't a rise takes nothing from the rises, and the same goes for drops.
  claim if search.outcome() != :rose { @rises == old @rises and @cents_up == old @cents_up }
  claim if search.outcome() != :dropped { @drops == old @drops and @cents_down == old @cents_down }

  // A quote that never reached checkout is counted as unknown, and as nothing else.
  claim if search.checkout is none { identical(self, Tally { ..old self, unknown: @unknown }) }

  change = search.fare_change() else 0
  match search.outcome() {
    :rose => (@rises, @cents_up) = (@rises + 1, @cents_up + change)
    :dropped => (@drops, @cents_down) = (@drops + 1, @cents_down - change)
    :held => @held += 1
    :unknown => @unknown += 1
  }

  if search.is_booked() { @booked += 1 }
}

pub fn tally(searches: [Search]) -> Tally {
  claim result.describes(searches, _ => true)
  claim result.checkouts() == searches.count(search => search.checkout is not none)
  claim result.searches() == searches.size

  var total = Tally {}
  for search in searches { total.add(search) }

  total
}

// Makes a tally for each group. A search whose group is none or out of range is in no tally.
pub fn tally_groups(
  searches: [Search],
  count: Size,
  group_of: pure fn(Search) -> Int?,
) -> List<Tally> {
  claim result.size == count
  claim every group in 0..count {
    result[group].describes(searches, it => group_of(it) == group)
  }

  var groups = List.filled(count, Tally {})
  for at, search in searches {
    invariant every group in 0..count {
      groups[group].describes(searches[..at], it => group_of(it) == group)
    }

    if group_of(search) is some(group) and 0 <= group < count { groups[group].add(search) }
  }

  groups
}

// Each field is the sum of that field alone, so none can be offset by another.
pub spec fn Tally.adds_up(self, parts: [Tally]) -> Bool {
  @rises == parts.sum(part => part.rises)
    and @drops == parts.sum(part => part.drops)
    and @held == parts.sum(part => part.held)
    and @unknown == parts.sum(part => part.unknown)
    and @booked == parts.sum(part => part.booked)
    and @cents_up == parts.sum(part => part.cents_up)
    and @cents_down == parts.sum(part => part.cents_down)
}

pub fn combine(parts: [Tally]) -> Tally {
  claim result.adds_up(parts)

  Tally {
    rises: parts.sum(part => part.rises),
    drops: parts.sum(part => part.drops),
    held: parts.sum(part => part.held),
    unknown: parts.sum(part => part.unknown),
    booked: parts.sum(part => part.booked),
    cents_up: parts.sum(part => part.cents_up),
    cents_down: parts.sum(part => part.cents_down),
  }
}

pub fn Tally.checkouts(self) -> Int { @rises + @drops + @held }
pub fn Tally.searches(self) -> Int { @checkouts() + @unknown }

// A share of the checkouts, which is unknown if there were none. It's never a share of all the
// searches, since that would treat an unknown quote as a good one.
pub fn Tally.share(self, count: Int) -> F64? {
  claim (result is none) == (@rises + @drops + @held == 0)
  claim if result is some(share) { identical(share, F64(count) / F64(@rises + @drops + @held)) }

  if @checkouts() == 0 { return none }
  F64(count) / F64(@checkouts())
}

pub fn Tally.rise_share(self) -> F64? {
  claim identical(result, @share(@rises))

  @share(@rises)
}

pub fn Tally.booked_share(self) -> F64? {
  claim identical(result, @share(@booked))

  @share(@booked)
}

// The share of rises in whole percent, rounded down, so that it's exact at the edge of a shade.
pub fn Tally.rise_percent(self) -> Int? {
  spec checkouts = @rises + @drops + @held
  claim (result is none) == (checkouts == 0)
  claim if result is some(percent) and @rises >= 0 and checkouts > 0 {
    percent * checkouts <= 100 * @rises < (percent + 1) * checkouts
  }

  if @checkouts() == 0 { return none }
  100 * @rises / @checkouts()
}
