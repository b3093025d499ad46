// Reading a whole search log, or saying why it's refused.
import csv
import ./log { Ledger, Log, RowCounts }
import ./log_row { BadHeader, Header, Verdict }
import ./row_reader { RowReader }

pub const most_bytes = 50_000_000

pub type Refusal =
  | too_large
  | not_text
  | broken_csv(csv.ParseError)
  | bad_header(BadHeader)
  | too_many_routes(Size)
  | nothing_used(RowCounts)

pub type Reading = opened(Log, RowCounts) | refused(Refusal)

pub fn read_log(text: Str) -> Reading {
  ledger = read_rows(text) catch trouble {
    match trouble {
      csv.ParseError(error) => return :refused(:broken_csv(error))
      BadHeader(bad) => return :refused(:bad_header(bad))
    }
  }

  if ledger.entries.is_empty() { return :refused(:nothing_used(ledger.counts)) }

  log = Log(ledger.entries) catch excess { return :refused(:too_many_routes(excess.count)) }
  :opened(log, ledger.counts)
}

fn read_rows(text: Str) -> Ledger {
  var rows = RowReader(text), ledger = Ledger()
  header = Header(rows.header())
  while rows.next_row() is some(row) {
    verdict: Verdict = if row.has_stray_return {
      :unreadable(:stray_return)
    } else {
      header.judge(rows.cells())
    }

    ledger.add(row.line, verdict)
  }

  ledger
}
