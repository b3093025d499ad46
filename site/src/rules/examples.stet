// Picking single searches that show how a checkout is judged.
import ./search { Search }

pub table Example | title: Str {
  real_rise       | "A real rise"
  extras          | "Bags and seats"
  currency        | "Another currency"
  hidden_drop     | "A drop behind the extras"
  no_checkout     | "No checkout"
}

pub fn Example.fits(self, search: Search) -> Bool {
  paid = search.checkout else return self == :no_checkout
  costs_more = paid.final_price > search.quoted
  match search.outcome() {
    :rose => self == :real_rise
    :dropped => self == :hidden_drop and costs_more
    :held if paid.exchange == 0 => self == :extras and costs_more
    :held => self == :currency and paid.bags + paid.seats == 0
    :unknown => false
  }
}

// Each turn starts looking in another place, and goes round to the beginning if it has to.
pub fn Example.find(self, searches: [Search], turn: Size) -> Search? {
  claim if result is some(found) { searches.has(found) and @fits(found) }
  claim if result is none { not searches.any(search => @fits(search)) }

  // No held fare is denied by a receipt whose title is true of it, whatever else is on its bill.
  claim every search in searches {
    if search.checkout is some(paid) and search.outcome() == :held and result is none {
      not (self == :extras and (paid.bags > 0 or paid.seats > 0))
        and not (self == :currency and paid.exchange != 0)
    }
  }

  start = searches.size * ((37 * turn + 19 * Int(self) + 5) % 101) / 101
  if searches[start..].first_where(search => @fits(search)) is some(found) { return found }
  searches.first_where(search => @fits(search))
}
