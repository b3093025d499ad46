// Splitting a log's text into its header and its rows. Broken quoting fails with a csv.ParseError.
//
// A stray CR is one that's outside quotes and doesn't end a line.
import csv

// `line` is the line of the file where the row starts.
pub data Row { line: Int, has_stray_return: Bool }

pub unique type RowReader { lines: Parts, parser: csv.LineReader }

pub fn RowReader.new(text: Str) -> RowReader {
  options = csv.Options {
    leniency: csv.Leniency { trim_around_quotes: true },

    // No row is too long, since a log is only limited as a whole. The usual limit is 1 MiB.
    max_row_bytes: Size.max_items(),
  }

  RowReader { lines: text.split('\n'), parser: csv.line_reader_with(options) }
}

// The first row's cells, of which a blank text has none. The parser fails at a stray CR in them.
pub fn RowReader.header(edit self) -> List<Text> {
  while @next_line() is some(line) {
    if @completes_row(line.bytes) { return @parser.row }
  }

  []
}

// The parser would stop checking a row's quotes at a stray CR, so here it's shown a space instead.
pub fn RowReader.next_row(edit self) -> Row? {
  var has_stray_return = false
  while @next_line() is some(line) {
    spaced = space_out_stray_returns(line, @parser.is_mid_row())
    if spaced is not none { has_stray_return = true }
    if @completes_row(spaced else line.bytes) {
      return Row { line: @parser.line, has_stray_return }
    }
  }

  none
}

// The cells of the row that was read last. They're lent, since a log can have millions of rows.
pub fn RowReader.cells(self) -> [Text] { @parser.row }

fn RowReader.next_line(edit self) -> Str? {
  line = @lines.next() else {
    if @parser.end() is :invalid(kind) { fail @error(kind) }
    return none
  }

  // The parser counts an empty line and skips it, but would take a line of spaces for a row.
  if line.is_blank() and not @parser.is_mid_row() { "" } else { line }
}

// Gives the parser a line, which completes a row unless it's empty or ends inside quotes.
fn RowReader.completes_row(edit self, line: [u8]) -> Bool {
  match @parser.add_line(line) {
    :row => true
    :need_input => false
    :invalid(kind) => fail @error(kind)
  }
}

fn RowReader.error(self, kind: csv.ErrorKind) -> csv.ParseError {
  csv.ParseError { line: @parser.error_line(), kind }
}

// The line with a space for each stray CR, or none if it has no stray CR. The parser lets a line
// end in CR CR LF too.
fn space_out_stray_returns(line: Str, starts_in_quotes: Bool) -> List<u8>? {
  content = line.trim_suffix("\r").trim_suffix("\r")
  if not content.has('\r') { return none }

  var spaced = line.bytes.list(), is_in_quotes = starts_in_quotes
  for at, c in content.bytes {
    if c == '"' { is_in_quotes = not is_in_quotes }
    if c == '\r' and not is_in_quotes { spaced[at] = ' ' }
  }

  if spaced == line.bytes { none } else { spaced }
}
