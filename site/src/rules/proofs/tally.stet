// Lemmas that carry what's proved of single tallies over to their sums.
part of tally

// It makes no difference how the searches are singled out, if they're the same ones.
pub proof fn same_searches(
  counted: Tally,
  searches: [Search],
  one_way: pure fn(Search) -> Bool,
  another: pure fn(Search) -> Bool,
) {
  require counted.describes(searches, one_way)
  require every search in searches { one_way(search) == another(search) }
  claim counted.describes(searches, another)

  count_same(
    searches,
    it => one_way(it) and it.outcome() == :rose,
    it => another(it) and it.outcome() == :rose,
  )
  count_same(
    searches,
    it => one_way(it) and it.outcome() == :dropped,
    it => another(it) and it.outcome() == :dropped,
  )
  count_same(
    searches,
    it => one_way(it) and it.outcome() == :held,
    it => another(it) and it.outcome() == :held,
  )
  count_same(
    searches,
    it => one_way(it) and it.checkout is none,
    it => another(it) and it.checkout is none,
  )
  count_same(searches, it => one_way(it) and it.is_booked(), it => another(it) and it.is_booked())
}

// If each search is counted in the one part that `part_of` names, or in none, then the parts add up
// to a tally of the searches that are in any of them.
pub proof fn parts_describe_the_whole(
  total: Tally,
  parts: [Tally],
  searches: [Search],
  part_of: pure fn(Search) -> Int,
) {
  require total.adds_up(parts)
  require every i, part in parts { part.describes(searches, it => part_of(it) == i) }
  claim total.describes(searches, it => 0 <= part_of(it) < parts.size)

  field_adds_up(parts, searches, part_of, part => part.rises, it => Int(it.outcome() == :rose))
  field_adds_up(parts, searches, part_of, part => part.drops, it => Int(it.outcome() == :dropped))
  field_adds_up(parts, searches, part_of, part => part.held, it => Int(it.outcome() == :held))
  field_adds_up(parts, searches, part_of, part => part.unknown, it => Int(it.checkout is none))
  field_adds_up(parts, searches, part_of, part => part.booked, it => Int(it.is_booked()))
  field_adds_up(
    parts,
    searches,
    part_of,
    part => part.cents_up,
    it => max(it.fare_change() else 0, 0),
  )
  field_adds_up(
    parts,
    searches,
    part_of,
    part => part.cents_down,
    it => max(-(it.fare_change() else 0), 0),
  )
}

proof fn field_adds_up(
  parts: [Tally],
  searches: [Search],
  part_of: pure fn(Search) -> Int,
  field: pure fn(Tally) -> Int,
  amount: pure fn(Search) -> Int,
) {
  require every i, part in parts {
    field(part) == searches.sum(it => if part_of(it) == i { amount(it) } else { 0 })
  }

  claim parts.sum(field)
    == searches.sum(it => if 0 <= part_of(it) < parts.size { amount(it) } else { 0 })

  if parts.size > 0 {
    field_adds_up(parts[..parts.size - 1], searches, part_of, field, amount)
  }
}
