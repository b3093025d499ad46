// How the trouble with a search log is put into words.
import ./log_file { Refusal, most_bytes }
import ./log_row { Column, Fault }
import ./network { most_routes }

const longest_quoted = 40

pub fn fault_text(fault: Fault) -> Text {
  match fault {
    :wrong_width(found, wanted) =>
      "it has {found.with_noun("value", "values")}, and the header has {wanted.with_commas()}."
    :stray_return => "it has a carriage return that doesn't end the line."
    :malformed(column, value) => "{column.name} is {quote(value)}, but has to be {column.form}."
    :booked_without_price => "it's booked, but has no final_price."
    :quote_of_zero => "quoted isn't above zero."
    :fare_not_above_zero => "final_price less bags, seats and exchange isn't above zero."
  }
}

fn quote(value: Str) -> Text {
  if value.is_empty() { return "empty" }
  "“{value.first_bytes(longest_quoted)}{if value.size > longest_quoted { "…" } else { "" }}”"
}

pub fn refusal_text(refusal: Refusal) -> Text {
  match refusal {
    :too_large => "It's over {most_bytes / 1_000_000} MB."
    :not_text => "It couldn't be read as UTF-8 text."
    :broken_csv(error) if error.kind == :bare_cr =>
      "Its lines have to end in LF or CR LF, but line {error.line} has a CR alone."
    :broken_csv(error) => "Its quoting is broken on line {error.line}: {error.kind.message()}."
    :bad_header(bad) => {
      faults = columns_that("is missing", bad.missing) + columns_that("repeats", bad.repeated)
      "Its header {faults.join(", and ")}."
    }
    :too_many_routes(count) =>
      "Its used rows have {count.with_commas()} routes, and the most is {most_routes}."
    :nothing_used(_) => "None of its rows can be used."
  }
}

fn columns_that(verb: Str, columns: [Column]) -> List<Text> {
  if columns.is_empty() { return [] }
  noun = if columns.size == 1 { "column" } else { "columns" }
  ["{verb} the {noun} {columns.map(column => column.name).join(", ")}"]
}
