// A slow, plain count of the searches, which page tests compare with what the page shows. It
// shares nothing with the page but the searches themselves.
import ./rules/destinations { Destination }
import ./rules/search { Search }

// The fare's move at each checkout, in cents.
pub fn changes(searches: [Search]) -> List<Int> {
  var found = List<Int>()
  for search in searches {
    if search.checkout is some(paid) {
      found.push(paid.final_price - (search.quoted + paid.bags + paid.seats + paid.exchange))
    }
  }

  found
}

pub fn percent_of(part: Int, whole: Int) -> Text {
  "{(100.0 * F64(part) / F64(whole)).to_fixed(1)}%"
}

// The four large figures at the top of the page.
pub fn headline_figures(searches: [Search]) -> List<Text> {
  moves = changes(searches)
  [
    percent_of(moves.count(cents => cents > 0), moves.size),
    percent_of(moves.count(cents => cents < 0), moves.size),
    percent_of(moves.count(cents => cents == 0), moves.size),
    (searches.size - moves.size).with_commas(),
  ]
}

pub fn within(searches: [Search], routes: [Destination], first: Int, last: Int) -> List<Search> {
  searches.filter(
    it => routes.any(city => Int(city) == it.route) and it.days_out >= first and it.days_out <= last
  )
}

pub fn rises(searches: [Search]) -> Int { changes(searches).count(cents => cents > 0) }
