// Counting the rows of a search log, and turning those that are used into the page's searches.
import ./log_row { Entry, Fault, Verdict }
import ./network { RouteName, most_routes }
import ./search { DateCount, Search }

const most_listed = 20

// `line` is the line of the file where the row starts.
pub data BadRow { line: Int, fault: Fault }

// `listed` has the first of the unreadable rows.
pub data RowCounts {
  used: Int = 0,
  out_of_range: Int = 0,
  unreadable: Int = 0,
  listed: List<BadRow> = [],
}

// The rows that have been read so far.
pub type Ledger { pub readonly counts: RowCounts, pub readonly entries: List<Entry> }
  claim @counts.used == @entries.size
  claim @counts.listed.size == min(@counts.unreadable, 20)

pub fn Ledger.new() -> Ledger { Ledger { counts: RowCounts {}, entries: [] } }

pub fn Ledger.add(edit self, line: Int, take verdict: Verdict) {
  // The row is counted once, as what it is.
  claim @counts.used == old @counts.used + Int(verdict is :used(_))
  claim @counts.out_of_range == old @counts.out_of_range + Int(verdict is :out_of_range)
  claim @counts.unreadable == old @counts.unreadable + Int(verdict is :unreadable(_))

  // Only a row that's used leaves anything for the figures to be made from.
  claim if verdict is :used(entry) {
    @entries == old @entries + [entry]
  } else {
    identical(@entries, old @entries)
  }

  match take verdict {
    :used(entry) => {
      @counts.used += 1
      @entries.push(entry)
    }
    :out_of_range => @counts.out_of_range += 1
    :unreadable(fault) => {
      @counts.unreadable += 1
      if @counts.listed.size < most_listed { @counts.listed.push(BadRow { line, fault }) }
    }
  }
}

// All that the page's figures are made from.
pub data Log { routes: List<RouteName>, dates: DateCount, searches: List<Search> }

pub data TooManyRoutes { count: Size }

// This is told nothing about the rows that were left out, so they can't change a figure.
pub fn Log.new(entries: [Entry]) -> Log {
  require not entries.is_empty()
  spec logged_routes = Set.of(entries.map(entry => entry.route))
  claim fails == (logged_routes.size > 50)
  claim if succeeds { result.routes.size == logged_routes.size }
  claim if succeeds {
    result.dates == Set.of(entries.map(entry => entry.date)).size
  }

  // Each entry becomes one search, with its own route, quote and checkout.
  claim if succeeds { result.searches.size == entries.size }
  claim if succeeds {
    every i, search in result.searches {
      search.route < result.routes.size
        and result.routes[search.route].origin == entries[i].route[..3]
        and result.routes[search.route].destination == entries[i].route[4..]
        and search.days_out == entries[i].days_out
        and search.quote_age == entries[i].quote_age
        and search.quoted == entries[i].quoted
        and search.checkout == entries[i].checkout
    }
  }

  codes = Set.of(entries.map(entry => entry.route)).into_list().sorted()
  if codes.size > most_routes { fail TooManyRoutes { count: codes.size } }

  Log {
    routes: codes.map(code => RouteName { origin: code[..3], destination: code[4..] }),
    dates: Set.of(entries.map(entry => entry.date)).size,
    searches: entries.map(entry => Search {
      route: codes.find(entry.route) else panic("every route is listed"),
      days_out: entry.days_out,
      quote_age: entry.quote_age,
      quoted: entry.quoted,
      checkout: entry.checkout,
    }),
  }
}
