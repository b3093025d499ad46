// However a log is damaged, it's refused for its quoting or has every row counted once. The rows
// are found here a character at a time, from README.md's rules and without the CSV reader.
import ./log_file { read_log }
import ./sample_logs { header, small_rows }

type Place = before_value | unquoted | quoted | at_closing_quote | after_value

// Gives none where the quoting breaks. A stray CR may stand wherever a space may.
table step(place: Place, c: u8) -> Place? {
  :quoted                            | '"'         => :at_closing_quote
  :quoted                            | _           => :quoted
  _                                  | ','         => :before_value
  :before_value or :at_closing_quote | '"'         => :quoted
  _                                  | '"'         => none
  :before_value                      | ' ' or '\r' => :before_value
  :at_closing_quote or :after_value  | ' ' or '\r' => :after_value
  :at_closing_quote or :after_value  | _           => none
  _                                  | _           => :unquoted
}

data PlainRow { line: Int, has_stray_return: Bool = false }

// The rows below the header, or none if the quoting is broken.
fn plain_rows(text: Str) -> List<PlainRow>? {
  var rows = List<PlainRow>(), place = Place.before_value
  for index, line in text.split('\n').list() {
    if place != :quoted {
      if index == 0 or line.is_blank() { continue }
      rows.push(PlainRow { line: index + 1 })
      place = :before_value
    }

    for c in line.trim_suffix("\r").trim_suffix("\r").bytes {
      if c == '\r' and place != :quoted { rows[rows.size - 1].has_stray_return = true }
      place = try step(place, c)
    }
  }

  if place == :quoted { none } else { rows }
}

// Each of these notes ends a row that's otherwise sound.
fn expect_no_row_is_lost(notes: [Text]) {
  text =
    "{header},note\n{small_rows[0]},\n" + notes.map(note => "{small_rows[0]},{note}").join("\n")
  reading = read_log(text)
  rows = plain_rows(text) else {
    expect reading is :refused(:broken_csv(error))
      and error.kind is :bare_quote | :text_after_quote | :unclosed_quote
    return
  }

  :opened(_, counts) = reading else panic("a log with sound quoting was refused")
  expect counts.used + counts.out_of_range + counts.unreadable == rows.size
  if counts.unreadable <= 20 {
    expect counts.listed.filter(row => row.fault == :stray_return).map(row => row.line)
      == rows.filter(row => row.has_stray_return).map(row => row.line)
  }
}

table Mark | written: Str {
  letter   | "a"
  space    | " "
  comma    | ","
  quote    | "\""
  cr       | "\r"
  lf       | "\n"
}

test "no run of up to five marks in a note loses a row" {
  var notes: List<Text> = [""]
  for _ in 0..5 {
    notes = notes.flat_map(note => Mark.all.map(mark => note + mark.written))
    for note in notes {
      for last in ["ok", "\"ok\"", "ok\""] { expect_no_row_is_lost([copy note, "ok", last]) }
    }
  }
}

// Most notes are quoted soundly, or hardly any long log would open.
data Note { before: List<Mark>, quoted: List<Mark>?, is_damaged: Bool }

fn Note.text(self) -> Text {
  before = @before.filter(mark => @is_damaged or mark != :quote).map(mark => mark.written).join("")
  inside = (@quoted else return before).map(mark => mark.written).join("")
  "{before},\"{inside.replace("\"", "\"\"")}\""
}

test "no mix of damaged rows loses one" (notes: List<Note>) {
  expect_no_row_is_lost(notes.map(note => note.text()))
}
