import ./log { BadRow }
import ./log_row { Column }
import ./sample_logs {
  date_after, header, left_out_rows, log_of, money, route_code, rows_for_routes, small_rows,
}
import ./search { Cents, Checkout, Search, SignedCents }

fn opened(text: Str) -> (Log, RowCounts) {
  :opened(log, counts) = read_log(text) else panic("the log was refused")
  (log, counts)
}

test "routes are numbered in alphabetical order, and dates are counted once" {
  (log, counts) = opened(log_of(small_rows + ["2027-01-04,lax-jfk,0,0,1,,,,,"]))
  expect log.routes.map(name => name.title()) == ["ATL-ORD", "JFK-LAX", "LAX-JFK"]
  expect log.searches.map(search => search.route) == [1, 1, 1, 1, 1, 0, 2]
  expect (log.dates, counts) == (2, RowCounts { used: 7 })
}

test "rows that are left out add no route, date or search" {
  (log, counts) = opened(log_of(small_rows + [""] + left_out_rows))
  expect log == opened(log_of(small_rows)).0
  expect (counts.used, counts.out_of_range, counts.unreadable) == (6, 2, 5)
  expect counts.listed.map(row => row.line) == [11, 12, 13, 14, 15]
}

test "a row's line is where it starts, after blank lines and values with line breaks" {
  good = small_rows[0]
  text = "\u{feff}\n \t\r\n{header},note\r\n{good}, \"a\n\n\"\"b\"\"\" \n  \nbad,\"c\nd\"\n\"\"\n{good},e\rf\n{good},"
  expect opened(text).1 == RowCounts {
    used: 2,
    unreadable: 3,
    listed: [
      BadRow { line: 8, fault: :wrong_width(2, 11) },
      BadRow { line: 10, fault: :wrong_width(1, 11) },
      BadRow { line: 11, fault: :stray_return },
    ],
  }
}

test "only the first 20 unreadable rows are listed, and all are counted" {
  counts = opened(log_of(List<Text>.filled(25, ",,,,,,,,,") + small_rows)).1
  expect counts.unreadable == 25
  expect counts.listed.map(row => row.line) == List.filled_by(20, i => i + 2)
}

test "a row may be longer than the CSV reader's usual limit" {
  expect opened("{header},note\n{small_rows[0]},\"{"x".repeat(1_100_000)}\"").1.used == 1
}

test "broken quoting refuses the file, even in a column that's ignored" {
  for (note, kind) in [
    ("\"open", csv.ErrorKind.unclosed_quote),
    ("12\" bag", :bare_quote),
    ("\"late\" again", :text_after_quote),
  ] {
    text = "{header},note\n{small_rows[0]},\n{small_rows[1]},{note}\n{small_rows[2]},\n"
    expect read_log(text) == :refused(:broken_csv(csv.ParseError { line: 3, kind }))
  }
}

test "a file with no header, or with no rows, is refused" {
  expect read_log(each("", " \n\n", small_rows[0][..]))
    == :refused(:bad_header(BadHeader { missing: Column.all, repeated: [] }))
  expect read_log(header) == :refused(:nothing_used(RowCounts {}))
}

test "only the routes of used rows count toward the 50" {
  expect opened(log_of(rows_for_routes(50) + left_out_rows)).0.routes.size == 50
  expect read_log(log_of(rows_for_routes(51))) == :refused(:too_many_routes(51))
}

type Few = Int where 0 <= it <= 3
type Day = Int where 57 <= it <= 61
type Age = Int where 1437 <= it <= 1441
type Extra = Int where 0 <= it <= 300

// What someone meant a row to say. Its amounts are in cents.
data Meant {
  date: Few,
  route: Few,
  days_out: Day,
  age: Age,
  quoted: Cents,
  final_price: Cents?,
  bags: Extra,
  seats: Extra,
  exchange: SignedCents,
  is_booked: Bool,
  is_quoted: Bool,
  has_blank_line: Bool,
}

fn Meant.cells(self) -> List<Text> {
  [
    "{date_after(@date)}",
    route_code(@route),
    "{@days_out}",
    "{@age}",
    money(@quoted),
    @final_price.map(cents => money(cents)) else "",
    money(@bags),
    money(@seats),
    money(@exchange),
    if @is_booked { "yes" } else { "no" },
  ]
}

fn Meant.is_readable(self) -> Bool {
  price = @final_price else return @quoted > 0 and not @is_booked
  @quoted > 0 and price > @bags + @seats + @exchange
}

fn Meant.search(self, routes: [Few]) -> Search {
  Search {
    route: routes.count(other => other < @route),
    days_out: @days_out,
    quote_age: @age,
    quoted: @quoted,
    checkout: @final_price.map(final_price => Checkout {
      final_price,
      bags: @bags,
      seats: @seats,
      exchange: @exchange,
      is_booked: @is_booked,
    }),
  }
}

// The columns are turned round by this many places.
fn written(cells: [Text], turn: Few, is_quoted: Bool) -> Text {
  (cells[turn..] + cells[..turn])
    .map(cell => if is_quoted { " \" {cell.lower_ascii()}\" " } else { copy cell })
    .join(",")
}

test "any log is read as it was meant, with every row counted once" (
  rows: List<Meant>,
  turn: Few,
  is_crlf: Bool,
) {
  var lines: List<Text> = [
    written(Column.all.map(column => column.name.upper_ascii()), turn, false),
  ]
  var bad_lines = List<Int>()
  for row in rows {
    if row.has_blank_line { lines.push(" ") }
    lines.push(written(row.cells(), turn, row.is_quoted))
    if not row.is_readable() { bad_lines.push(lines.size) }
  }

  used = rows.filter(row => row.is_readable() and row.days_out < 60 and row.age < 1440)
  routes = Set.of(used.map(row => row.route)).into_list()
  counts = match read_log(lines.join(if is_crlf { "\r\n" } else { "\n" })) {
    :opened(log, counted) => {
      expect log.searches == used.map(row => row.search(routes))
      expect log.routes.map(name => name.code()) == routes.sorted().map(route => route_code(route))
      expect log.dates == Set.of(used.map(row => row.date)).size
      counted
    }
    :refused(:nothing_used(counted)) => counted
    :refused(_) => panic("nothing else is wrong with the file")
  }

  expect (counts.used, counts.unreadable) == (used.size, bad_lines.size)
  expect counts.used + counts.out_of_range + counts.unreadable == rows.size
  expect counts.listed.map(row => row.line) == bad_lines.first_items(20)
}
