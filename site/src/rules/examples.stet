// Picking single searches that show how a checkout is judged.
import ./search { Search }

pub table Example | title: Str {
  real_rise       | "A real rise"
  extras          | "Bags and seats"
  currency        | "Another currency"
  hidden_drop     | "A drop behind the extras"
  no_checkout     | "No checkout"
}

pub fn Example.fits(self, search: Search) -> Bool {
  paid = search.checkout else return self == :no_checkout
  match search.outcome() {
    :rose => self == :real_rise
    :dropped => self == :hidden_drop and paid.final_price > search.quoted
    :held =>
      (self == :extras and paid.bags + paid.seats > 0) or (self == :currency and paid.exchange != 0)
    :unknown => false
  }
}

// A held fare with both extras and another currency shows neither as clearly.
fn is_mixed(search: Search) -> Bool {
  Example.extras.fits(search) and Example.currency.fits(search)
}

// Searches that are close together tend to be for one flight, so each receipt starts looking at
// another of this many places, which are evenly spaced through them.
const places = 101

// The number of places is prime, so the turns visit them all before any comes round again. A turn
// moves on by over a third of the way, and the five receipts are about a fifth of the way apart.
// Nothing else depends on these numbers, but others would put other receipts on the page.
fn Example.starting_place(self, turn: Size) -> Int {
  (first_place, step_a_turn, step_a_receipt) = (5, 37, 19)
  (first_place + step_a_turn * turn + step_a_receipt * Int(self)) % places
}

pub fn Example.find(self, searches: [Search], turn: Size) -> Search? {
  claim if result is some(found) { searches.has(found) and @fits(found) }
  claim if result is none { not searches.any(search => @fits(search)) }

  // No held fare is denied by a receipt whose title is true of it, whatever else is on its bill.
  claim every search in searches {
    if search.checkout is some(paid) and search.outcome() == :held and result is none {
      not (self == :extras and (paid.bags > 0 or paid.seats > 0))
        and not (self == :currency and paid.exchange != 0)
    }
  }

  // A mixed one is only shown if there's no other.
  claim if result is some(found) and is_mixed(found) {
    every search in searches { is_mixed(search) or not @fits(search) }
  }

  start = searches.size * @starting_place(turn) / places
  nearest = try first_from(searches, start, search => @fits(search))
  if not is_mixed(nearest) { return nearest }
  first_from(searches, start, search => @fits(search) and not is_mixed(search)) else nearest
}

// Goes round to the beginning if it has to.
fn first_from(searches: [Search], start: Int, is_wanted: pure fn(Search) -> Bool) -> Search? {
  if searches[start..].first_where(is_wanted) is some(found) { return found }
  searches.first_where(is_wanted)
}
