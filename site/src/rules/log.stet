// Counting the rows of a search log, and turning those that are used into the page's searches.
import ./log_row { Entry, Fault, Verdict }
import ./network { RouteName, most_routes }
import ./risk { DateCount }
import ./search { Search }

const most_listed = 20

// `line` is the line of the file where the row starts.
pub data BadRow { line: Int, fault: Fault }

// `listed` has the first of the unreadable rows.
pub data RowCounts {
  used: Int = 0,
  out_of_range: Int = 0,
  unreadable: Int = 0,
  listed: List<BadRow> = [],
}

// The rows that have been read so far.
pub type Ledger { pub readonly counts: RowCounts, pub readonly entries: List<Entry> }

pub fn Ledger.new() -> Ledger { Ledger { counts: RowCounts {}, entries: [] } }

pub fn Ledger.add(edit self, line: Int, take verdict: Verdict) {
  match take verdict {
    :used(entry) => {
      @counts.used += 1
      @entries.push(entry)
    }
    :out_of_range => @counts.out_of_range += 1
    :unreadable(fault) => {
      @counts.unreadable += 1
      if @counts.listed.size < most_listed { @counts.listed.push(BadRow { line, fault }) }
    }
  }
}

// All that the page's figures are made from.
pub data Log { routes: List<RouteName>, dates: DateCount, searches: List<Search> }

pub data TooManyRoutes { count: Size }

// This is told nothing about the rows that were left out, so they can't change a figure.
pub fn Log.new(entries: [Entry]) -> Log {
  require not entries.is_empty()

  codes = Set.of(entries.map(entry => entry.route)).into_list().sorted()
  if codes.size > most_routes { fail TooManyRoutes { count: codes.size } }

  Log {
    routes: codes.map(code => RouteName { origin: code[..3], destination: code[4..] }),
    dates: Set.of(entries.map(entry => entry.date)).size,
    searches: entries.map(entry => Search {
      route: codes.find(entry.route) else panic("every route is listed"),
      days_out: entry.days_out,
      quote_age: entry.quote_age,
      quoted: entry.quoted,
      checkout: entry.checkout,
    }),
  }
}
