fn cells_of(line: Str) -> List<Text> { line.split(',').list().map(cell => copy cell) }

fn usual_header() -> Header { Header(Column.all.map(column => copy column.name)) }

const good_row = "2027-01-04,JFK-LAX,3,60,200.10,270.4,35.10,35,-3.50,yes"

// Judges the good row with some of its values changed.
fn judged(changes: [(Column, Str)]) -> Verdict {
  var cells = cells_of(good_row)
  for (column, value) in changes { cells[Int(column)] = value }

  usual_header().judge(cells)
}

fn used(changes: [(Column, Str)]) -> Entry {
  :used(entry) = judged(changes) else panic("the row was left out")
  entry
}

test "each value is read from its own column" {
  expect used([]) == Entry {
    date: time.Date.of(2027, 1, 4) else panic("that's a date"),
    route: "JFK-LAX",
    days_out: 3,
    quote_age: 60,
    quoted: 20_010,
    checkout: Checkout {
      final_price: 27_040,
      bags: 3510,
      seats: 3500,
      exchange: -350,
      is_booked: true,
    },
  }
}

test "order, letter case, spaces and other columns don't matter" {
  header = Header(
    cells_of(
      "note,BOOKED, exchange ,Seats,bags,note,final_price,quoted,quote_age_minutes,days_out,route,search_date,"
    )
  )
  row = "x, YES ,-3.50,35,\t35.10,y,270.4,200.10,060,3\u{a0}, jfk-Lax ,2027-01-04,"
  expect header.judge(cells_of(row)) == :used(used([]))
}

test "a header names all the columns that are missing or repeated" {
  header = "search_date,route,days_out,quote_age_minutes,quoted,final_price,exchange,booked, ROUTE"
  expect Header(cells_of(header)) fails BadHeader { missing: [:bags, :seats], repeated: [:route] }
}

test "a value that breaks its column's form is named" {
  mistakes: List<(Column, List<Text>)> = [
    (:search_date, ["", "2027-02-30", "2027-02-29", "1/4/2027", "2027-1-4", "2027-01-04T10:00"]),
    (
      :route,
      ["", "JFK", "JFKLAX", "JF-LAX", "JFK-LAXX", "JFK - LAX", "JFK-L4X", "JFK-LAX-SFO", "JFÉ-LAX"],
    ),
    (:days_out, ["", "-1", "+1", "1.0", "1e1", "1 0"]),
    (:quote_age_minutes, ["", "-0", "60.5", "an hour"]),
    (
      :quoted,
      ["", "-200", "+200", "$200", "200.", ".5", "200.005", "200.500", "2e2", "1,000", "2.-5"],
    ),
    (:final_price, ["-270", "100000.01", "100001", "99999999999999999999", "n/a"]),
    (:bags, ["-1", "-0", "free"]),
    (:seats, ["-0.01", "100000.01"]),
    (:exchange, ["-", "--3", "- 3", "+3", "-100000.01", "100000.01", "(3.50)"]),
    (:booked, ["y", "true", "1"]),
  ]
  for (column, values) in mistakes {
    for value in values {
      expect judged([(column, value)]) == :unreadable(:malformed(column, value))
    }
  }
}

test "a row has just as many values as the header" {
  expect usual_header().judge(cells_of(good_row + ",")) == :unreadable(:wrong_width(11, 10))
  expect usual_header().judge(cells_of(good_row)[..9]) == :unreadable(:wrong_width(9, 10))
}

test "any amount is read to the cent" (cents: SignedCents) {
  written = "{cents.abs() / 100}.{(cents.abs() % 100).zero_pad(2)}"
  text = if cents < 0 { "-{written}" } else { written }
  expect read_exchange(text) == cents
  expect read_price(text) == Cents.of(cents)
  if cents % 10 == 0 { expect read_exchange(text[..text.size - 1]) == cents }
  if cents % 100 == 0 { expect read_exchange(text[..text.size - 3]) == cents }
}

test "empty extras are 0, and an empty answer is no" {
  expect used([(:bags, ""), (:seats, " "), (:exchange, ""), (:booked, "")]).checkout
    == Checkout { final_price: 27_040 }
}

test "with no final price there's no checkout, whatever the extras, and there can be no booking" {
  expect used([(:final_price, ""), (:booked, "no")]).checkout is none
  expect judged([(:final_price, "")]) == :unreadable(:booked_without_price)
  expect judged([(:final_price, ""), (:booked, "no"), (:bags, "two")])
    == :unreadable(:malformed(:bags, "two"))
}

test "the quote and the fare have to be above zero, to the cent" {
  expect judged([(:quoted, "0.00")]) == :unreadable(:quote_of_zero)
  expect used([(:quoted, "0.01")]).quoted == 1
  expect judged([(:final_price, "66.60")]) == :unreadable(:fare_not_above_zero)
  expect used([(:final_price, "66.61")]).checkout?.fare() == 1
  expect used([(:final_price, "0"), (:exchange, "-100000")]).checkout?.fare() == 9_992_990
}

test "a row is out of range only if all of it can be read" {
  expect used([(:days_out, "59"), (:quote_age_minutes, "1439")]).days_out == 59
  far: (Column, Str) = each(
    (:days_out, "60"),
    (:quote_age_minutes, "1440"),
    (:days_out, "123456789012345678901234567890"),
  )
  expect judged([far]) == :out_of_range
  expect judged([far, (:booked, "maybe")]) == :unreadable(:malformed(:booked, "maybe"))
  expect judged([far, (:quoted, "0")]) == :unreadable(:quote_of_zero)
}
