// Reading a whole search log, or saying why it's refused.
import csv
import ./log { Ledger, Log, RowCounts }
import ./log_row { BadHeader, Header, Verdict }

pub const most_bytes = 50_000_000

pub type Refusal =
  | too_large
  | not_text
  | broken_csv(csv.ParseError)
  | bad_header(BadHeader)
  | too_many_routes(Size)
  | nothing_used(RowCounts)

pub type Reading = opened(Log, RowCounts) | refused(Refusal)

pub fn read_log(text: Str) -> Reading {
  ledger = read_rows(text) catch refusal { return :refused(refusal) }
  if ledger.entries.is_empty() { return :refused(:nothing_used(ledger.counts)) }

  log = Log(ledger.entries) catch excess { return :refused(:too_many_routes(excess.count)) }
  :opened(log, ledger.counts)
}

fn read_rows(text: Str) -> Ledger {
  var header: Header? = none, ledger = Ledger(), has_stray_return = false
  var rows = csv.line_reader_with(csv.Options {
    leniency: csv.Leniency { trim_around_quotes: true },
    max_row_bytes: 2 * most_bytes,
  })

  for raw in text.split('\n') {
    // The reader counts an empty line and skips it, but would take a line of spaces for a row.
    line = if raw.is_blank() and not rows.is_mid_row() { "" } else { raw }

    // It also stops checking a row's quotes at a stray CR, so it's only shown one in the header,
    // where that refuses the file.
    mended = if header is none { none } else { space_out_stray_returns(line, rows.is_mid_row()) }
    if mended is not none { has_stray_return = true }

    match rows.add_line(mended else line.bytes) {
      :need_input => {}
      :row => if header is some(known) {
        verdict: Verdict = if has_stray_return {
          :unreadable(:stray_return)
        } else {
          known.judge(rows.row)
        }

        ledger.add(rows.line, verdict)
        has_stray_return = false
      } else {
        header = read_header(rows.row)
      }
      :invalid(kind) => fail Refusal.broken_csv(csv.ParseError { line: rows.error_line(), kind })
    }
  }

  if rows.end() is :invalid(_) {
    fail Refusal.broken_csv(csv.ParseError { line: rows.error_line(), kind: :unclosed_quote })
  }

  // A file with no header is missing every column.
  if header is none { _ = read_header([]) }
  ledger
}

// Puts a space for each CR that's outside quotes and doesn't end the line, or gives none if there's
// no such CR. The reader lets a line end in CR CR LF too.
fn space_out_stray_returns(line: Str, starts_in_quotes: Bool) -> List<u8>? {
  content = line.trim_suffix("\r").trim_suffix("\r")
  if not content.has('\r') { return none }

  var mended = line.bytes.list(), is_in_quotes = starts_in_quotes
  for at, c in content.bytes {
    if c == '"' { is_in_quotes = not is_in_quotes }
    if c == '\r' and not is_in_quotes { mended[at] = ' ' }
  }

  if mended == line.bytes { none } else { mended }
}

fn read_header(cells: [Text]) -> Header {
  Header(cells) catch bad { fail Refusal.bad_header(bad) }
}
