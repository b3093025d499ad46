// Reading the header and one row of a search log. Nothing is guessed, so a value that isn't in its
// column's form makes the whole row unreadable.
import time
import unicode
import ./network { DaysOut, QuoteAge }
import ./search { Cents, Checkout, SignedCents }

pub table Column    | form: Str {
  search_date       | "a real date, written as 2027-01-08"
  route             | "two three-letter airport codes, as JFK-LAX"
  days_out          | "a whole number, 0 or more"
  quote_age_minutes | "a whole number, 0 or more"
  quoted            | "dollars up to 100000, as 219 or 219.50"
  final_price       | "dollars up to 100000, or empty for no checkout"
  bags              | "dollars from 0 to 100000, or empty for 0"
  seats             | "dollars from 0 to 100000, or empty for 0"
  exchange          | "dollars from -100000 to 100000, or empty for 0"
  booked            | "yes or no, or empty for no"
}

// `places` has each Column's position in a row, and `width` also counts the columns that are
// ignored.
pub type Header { places: List<Size>, width: Size }

pub data BadHeader { missing: List<Column>, repeated: List<Column> }

pub fn Header.new(cells: [Text]) -> Header {
  named = cells.map(cell => Column.from_name(unicode.trim(cell).lower_ascii()))
  missing = Column.all.filter(column => not named.has(column))
  repeated = Column.all.filter(column => named.count(it => it == column) > 1)
  if not (missing.is_empty() and repeated.is_empty()) { fail BadHeader { missing, repeated } }

  Header {
    places: Column.all.map(column => named.find(column) else panic("no column is missing")),
    width: cells.size,
  }
}

// A search as it was logged, before its route has a number. `route` is in capitals, as JFK-LAX.
pub data Entry {
  date: time.Date,
  route: Text,
  days_out: DaysOut,
  quote_age: QuoteAge,
  quoted: Cents,
  checkout: Checkout?,
}

pub type Fault =
  | wrong_width(found: Size, wanted: Size)
  | stray_return
  | malformed(column: Column, value: Text)
  | booked_without_price
  | quote_of_zero
  | fare_not_above_zero

pub type Verdict = used(Entry) | out_of_range | unreadable(Fault)

pub fn Header.judge(self, cells: [Text]) -> Verdict {
  // No checkout is made up for a row without a final price, and none is lost.
  claim if result is :used(entry) {
    (entry.checkout is none) == @cell(cells, :final_price).is_empty()
  }

  claim if result is :used(entry) { cells.size == @width and entry.quoted > 0 }
  claim if result is :used(entry) and entry.checkout is some(paid) {
    paid.final_price > paid.bags + paid.seats + paid.exchange
  }

  entry = @read_row(cells) catch fault { return :unreadable(fault) }
  if entry is some(found) { :used(found) } else { :out_of_range }
}

// Gives none for a row that's out of range, but only once all of it has been read.
fn Header.read_row(self, cells: [Text]) -> Entry? {
  if cells.size != @width { fail Fault.wrong_width(cells.size, @width) }

  date = @read_cell(cells, :search_date, text => time.Date.parse(text))
  route = @read_cell(cells, :route, read_route)
  days_out = @read_cell(cells, :days_out, read_count)
  quote_age = @read_cell(cells, :quote_age_minutes, read_count)
  quoted = @read_cell(cells, :quoted, read_price)
  checkout = @read_checkout(cells)
  if quoted == 0 { fail Fault.quote_of_zero }

  Entry {
    date,
    route,
    days_out: try DaysOut.of(days_out),
    quote_age: try QuoteAge.of(quote_age),
    quoted,
    checkout,
  }
}

fn Header.read_checkout(self, cells: [Text]) -> Checkout? {
  price: Cents? = if @cell(cells, :final_price).is_empty() {
    none
  } else {
    @read_cell(cells, :final_price, read_price)
  }

  bags = @read_cell(cells, :bags, read_extra)
  seats = @read_cell(cells, :seats, read_extra)
  exchange = @read_cell(cells, :exchange, read_exchange)
  is_booked = @read_cell(cells, :booked, read_booked)
  if is_booked and price is none { fail Fault.booked_without_price }

  paid = Checkout { final_price: try price, bags, seats, exchange, is_booked }
  if paid.fare() <= 0 { fail Fault.fare_not_above_zero }
  paid
}

fn Header.cell(self, cells: [Text], column: Column) -> Str {
  unicode.trim(cells[@places[Int(column)]])
}

fn Header.read_cell<T: Owned>(self, cells: [Text], column: Column, parse: pure fn(Str) -> T?) -> T {
  text = @cell(cells, column)
  parse(text) else fail Fault.malformed(column, text)
}

fn read_route(text: Str) -> Text? {
  (origin, some(destination)) = text.cut('-') else return none
  if is_airport(origin) and is_airport(destination) { text.upper_ascii() } else { none }
}

fn is_airport(code: Str) -> Bool {
  code.size == 3 and code.bytes.all(c => c is 'a'..='z' | 'A'..='Z')
}

// A number that's too large for an Int is still a whole number, and is as far out of range.
fn read_count(text: Str) -> Int? {
  if text.is_empty() or not text.bytes.all(c => c.is_digit()) { return none }
  text.bytes.parse_digits(10) else Int.max_value()
}

fn read_price(text: Str) -> Cents? {
  (whole, point) = text.cut('.')
  dollars = try Cents.of(try whole.bytes.parse_digits(10))
  fraction = point else "0"
  if fraction.size > 2 { return none }

  digits = try fraction.bytes.parse_digits(10)
  Cents.of(100 * dollars + if fraction.size == 1 { 10 * digits } else { digits })
}

fn read_extra(text: Str) -> Cents? {
  if text.is_empty() { 0 } else { read_price(text) }
}

fn read_exchange(text: Str) -> SignedCents? {
  if text.strip_prefix("-") is some(amount) { return -(try read_price(amount)) }
  try read_extra(text)
}

fn read_booked(text: Str) -> Bool? {
  match text.lower_ascii() {
    "yes" => true
    "no" | "" => false
    else => none
  }
}
