// One shopper's search, and the rule that says whether its fare changed.
import ./network { DaysOut, QuoteAge, Route }

// Money is in US cents. The limit of $100,000 is far above any ticket, and keeps sums in range.
const max_cents = 10_000_000

pub type Cents = Int where 0 <= it <= max_cents
pub type SignedCents = Int where -max_cents <= it <= max_cents

// `final_price` is all that the shopper was asked to pay, which includes the three amounts after
// it. `exchange` is what paying in another currency added to the price or took off it.
pub data Checkout {
  final_price: Cents,
  bags: Cents = 0,
  seats: Cents = 0,
  exchange: SignedCents = 0,
  is_booked: Bool = false,
}

// `checkout` is none if the shopper left before the fare was priced again.
pub data Search {
  route: Route,
  days_out: DaysOut,
  quote_age: QuoteAge,
  quoted: Cents,
  checkout: Checkout? = none,
}

// How many dates the searches were made on. Every figure "a day" is over these.
pub type DateCount = Int where it >= 1

pub type Outcome = rose | dropped | held | unknown

pub fn Checkout.fare(self) -> Int { @final_price - @bags - @seats - @exchange }

// How far the fare alone moved between the quote and the checkout, if there was one.
pub fn Search.fare_change(self) -> Int? {
  claim (result is none) == (@checkout is none)
  claim if @checkout is some(paid) and result is some(change) {
    paid.final_price == @quoted + change + paid.bags + paid.seats + paid.exchange
  }

  checkout = try @checkout
  checkout.fare() - @quoted
}

pub fn Search.outcome(self) -> Outcome {
  claim (result == :unknown) == (@checkout is none)
  claim if @checkout is some(paid) {
    (result == :rose) == (paid.final_price > @quoted + paid.bags + paid.seats + paid.exchange)
  }

  claim if @checkout is some(paid) {
    (result == :dropped) == (paid.final_price < @quoted + paid.bags + paid.seats + paid.exchange)
  }

  change = @fare_change() else return :unknown
  if change > 0 { :rose } else if change < 0 { :dropped } else { :held }
}

pub fn Search.is_booked(self) -> Bool { @checkout?.is_booked else false }

// Whatever a shopper adds to the bill, the fare is judged just as it was without it.
pub proof fn extras_are_never_a_jump(
  plain: Search,
  loaded: Search,
  bags: Int,
  seats: Int,
  exchange: Int,
) {
  require loaded.quoted == plain.quoted
  require plain.checkout is some(before)
    and loaded.checkout is some(after)
    and after.bags == before.bags + bags
    and after.seats == before.seats + seats
    and after.exchange == before.exchange + exchange
    and after.final_price == before.final_price + bags + seats + exchange
  claim loaded.outcome() == plain.outcome()
  claim loaded.fare_change() == plain.fare_change()
}
