import ./log_file { read_log }
import ./sample_logs { header, log_of, rows_for_routes }

test "a bad value is quoted, and cut short if it's long" {
  expect ["", "maybe", "é".repeat(21)[..]].map(value => fault_text(:malformed(:booked, value))) == [
    "booked is empty, but has to be yes or no, or empty for no.",
    "booked is “maybe”, but has to be yes or no, or empty for no.",
    "booked is “{"é".repeat(20)}…”, but has to be yes or no, or empty for no.",
  ]
}

fn reason(text: Str) -> Text {
  :refused(refusal) = read_log(text) else panic("the log opened")
  refusal_text(refusal)
}

test "a refusal says what to mend" {
  expect reason(header.replace("bags,", "")) == "Its header is missing the column bags."
  expect reason(header.replace("bags,seats", "Route"))
    == "Its header is missing the columns bags, seats, and repeats the column route."
  expect reason(log_of(["\"open"])) == "Its quoting is broken on line 2: a quote isn't closed."
  expect reason("{header}\r1,2\r")
    == "Its lines have to end in LF or CR LF, but line 1 has a CR alone."
  expect reason(log_of(rows_for_routes(51))) == "Its used rows have 51 routes, and the most is 50."
  expect reason(header) == "None of its rows can be used."
}
