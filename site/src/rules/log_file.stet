// Reading a whole search log, or saying why it's refused.
import csv
import ./log { Ledger, Log, RowCounts }
import ./log_row { BadHeader, Header, Verdict }

pub const most_bytes = 50_000_000

pub type Refusal =
  | too_large
  | not_text
  | broken_csv(csv.ParseError)
  | bad_header(BadHeader)
  | too_many_routes(Size)
  | nothing_used(RowCounts)

pub type Reading = opened(Log, RowCounts) | refused(Refusal)

pub fn read_log(text: Str) -> Reading {
  ledger = read_rows(text) catch refusal { return :refused(refusal) }
  if ledger.entries.is_empty() { return :refused(:nothing_used(ledger.counts)) }

  log = Log(ledger.entries) catch excess { return :refused(:too_many_routes(excess.count)) }
  :opened(log, ledger.counts)
}

fn read_rows(text: Str) -> Ledger {
  var header: Header? = none, ledger = Ledger()
  var rows = csv.line_reader_with(csv.Options {
    leniency: csv.Leniency { trim_around_quotes: true },
    max_row_bytes: 2 * most_bytes,
  })

  for line in text.split('\n') {
    // The reader counts an empty line and skips it, but would take a line of spaces for a row.
    match rows.add_line(if line.is_blank() and not rows.is_mid_row() { "" } else { line }) {
      :need_input => {}
      :row => if header is some(known) {
        ledger.add(rows.line, known.judge(rows.row))
      } else {
        header = read_header(rows.row)
      }
      // This spoils just its own row, where a misplaced quote leaves it unclear where rows end.
      :invalid(:bare_cr) if header is not none => ledger.add(rows.line, :unreadable(:stray_return))
      :invalid(kind) => fail Refusal.broken_csv(csv.ParseError { line: rows.error_line(), kind })
    }
  }

  if rows.end() is :invalid(_) {
    fail Refusal.broken_csv(csv.ParseError { line: rows.error_line(), kind: :unclosed_quote })
  }

  // A file with no header is missing every column.
  if header is none { _ = read_header([]) }
  ledger
}

fn read_header(cells: [Text]) -> Header {
  Header(cells) catch bad { fail Refusal.bad_header(bad) }
}
