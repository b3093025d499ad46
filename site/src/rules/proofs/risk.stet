// What can't sway a fare's risk: unknown quotes, drops, bags, seats and currency.
import ../network { FareId, fare_count }
import ../risk { risks }
import ../search { DateCount, Search }
import ../survey { Survey, pooled_checkouts, pooled_rises }

// However many shoppers leave before checkout, and wherever they do, every risk over the same
// number of dates stays as it was.
pub proof fn unknown_quotes_change_no_risk(a: Survey, b: Survey, dates: DateCount) {
  require a.searches.filter(it => it.checkout is not none)
    == b.searches.filter(it => it.checkout is not none)
  claim identical(risks(a, dates), risks(b, dates))

  prove every fare in 0..fare_count {
    pooled_rises(a.searches, fare) == pooled_rises(b.searches, fare)
      and pooled_checkouts(a.searches, fare) == pooled_checkouts(b.searches, fare)
  } by {
    // Each side is the same as its checkouts alone, and those are equal.
    only_checkouts_are_pooled(a.searches, fare)

    // The same goes for the other side.
    only_checkouts_are_pooled(b.searches, fare)
  }
}

proof fn only_checkouts_are_pooled(searches: [Search], fare: FareId) {
  spec checkouts = searches.filter(it => it.checkout is not none)
  claim pooled_rises(searches, fare) == pooled_rises(checkouts, fare)
  claim pooled_checkouts(searches, fare) == pooled_checkouts(checkouts, fare)
}

// A drop of any size leaves every risk as a held fare would. So does any change of bags, seats or
// currency, since that changes no outcome.
pub proof fn only_rises_change_a_risk(a: Survey, b: Survey, dates: DateCount) {
  require a.searches.size == b.searches.size
  require every i, search in a.searches { rises_alike(search, b.searches[i]) }
  claim identical(risks(a, dates), risks(b, dates))
}

spec fn rises_alike(a: Search, b: Search) -> Bool {
  a.route == b.route
    and a.days_out == b.days_out
    and (a.checkout is none) == (b.checkout is none)
    and (a.outcome() == :rose) == (b.outcome() == :rose)
}
