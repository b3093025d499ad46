// Search logs for tests.
import time
import ./destinations { Destination }
import ./search { Search }

pub const header =
  "search_date,route,days_out,quote_age_minutes,quoted,final_price,bags,seats,exchange,booked"

// These are the rows of the log in README.md.
pub const small_rows: List<Text> = [
  "2027-01-04,JFK-LAX,0,900,200,230,,,,no",
  "2027-01-04,JFK-LAX,0,60,200.10,270.40,35.10,35.20,,yes",
  "2027-01-04,JFK-LAX,1,600,200,225,35,,,yes",
  "2027-01-07,JFK-LAX,1,1439,200,196.5,,,-3.50,yes",
  "2027-01-07,JFK-LAX,0,30,200,,35,,,",
  "2027-01-07,ATL-ORD,59,0,150,,,,,no",
]

// Two of these are out of range, and the last five are unreadable.
pub const left_out_rows: List<Text> = [
  "2027-01-09,SFO-SEA,60,10,99,150,,,,no",
  "2027-01-09,JFK-LAX,0,1440,200,260,,,,no",
  "2027-02-30,JFK-LAX,0,10,200,260,,,,no",
  "2027-01-09,JFK-LAX,0,10,200,0,,,,no",
  "2027-01-09,JFK-LAX,0,10,200,,,,,yes",
  "2027-01-09,JFK-LAX,75,10,200.005,260,,,,no",
  "2027-01-09,JFK-LAX,0,10,200,260",
]

pub fn log_of(rows: [Text]) -> Text { "{header}\n{rows.join("\n")}\n" }

pub fn date_after(days: Int) -> time.Date {
  time.Date.of(2027, 1, 1)?.plus_days(days) else panic("that's a date")
}

// The codes are in alphabetical order, from JFK-WAA.
pub fn route_code(index: Int) -> Text { "JFK-W{Char(65 + index / 26)}{Char(65 + index % 26)}" }

// One rise on each of this many routes.
pub fn rows_for_routes(count: Size) -> List<Text> {
  List.filled_by(count, i => "2027-01-04,{route_code(i)},0,900,200,230,,,,no")
}

// This many checkouts at one final price, for a quote of $200 that was ten hours old.
pub fn checkout_rows(count: Size, price: Str, day: Int, route: Str = "JFK-LAX") -> List<Text> {
  List<Text>.filled(count, "2027-01-04,{route},{day},600,200,{price},,,,no")
}

// An amount as a log has it.
pub fn money(cents: Int) -> Text { F64.from_decimal(cents, -2).to_fixed(2) }

// Writes invented searches as a log's rows, spread over the days from `first_day` to `last_day`.
pub fn rows_for(searches: [Search], first_day: Int, last_day: Int) -> List<Text> {
  dates = List.filled_by(last_day - first_day + 1, i => "{date_after(first_day + i)}")
  var rows = List<Text>()
  for i, search in searches {
    route = "BOS-{Destination.all[search.route].code}"
    ending = if search.checkout is some(paid) {
      amounts = [paid.final_price, paid.bags, paid.seats, paid.exchange].map(money).join(",")
      "{amounts},{if paid.is_booked { "yes" } else { "no" }}"
    } else {
      ",,,,"
    }

    quote = "{search.days_out},{search.quote_age},{money(search.quoted)}"
    rows.push("{dates[i % dates.size]},{route},{quote},{ending}")
  }

  rows
}
