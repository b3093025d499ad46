// Reading the budget that someone has typed.

const largest_budget = 1_000_000_000

// Part of a check can't be bought, so a fraction is rounded down.
pub type Budget = exact(Size) | rounded_down(Size) | unreadable

// The number that the digits in front of any decimal point spell.
spec fn whole_part(typed: [u8]) -> Int { value_of_digits(digits_in(typed.cut('.').0), 10) }

spec fn digits_in(text: [u8]) -> [u8] { text.filter(c => '0' <= c <= '9') }

pub fn read_budget(typed: Str) -> Budget {
  // The budget is never more than the number that was typed, and loses only its fraction.
  claim result == :unreadable or result.checks() == whole_part(typed.trim())

  // A minus sign, a letter or any other mark would change what the digits mean.
  claim result == :unreadable or every c in typed.trim().bytes { c is '0'..='9' | ',' | '.' | '+' }

  (whole, fraction) = typed.trim().cut('.')
  checks = read_whole_number(whole) else return :unreadable
  digits = fraction else ""
  if not digits.bytes.all(digit => digit.is_digit()) { return :unreadable }
  if digits.bytes.all(digit => digit == '0') { :exact(checks) } else { :rounded_down(checks) }
}

// Commas are only accepted between thousands, since "12,5" may have been meant as twelve and a
// half.
fn read_whole_number(text: Str) -> Size? {
  claim if result is some(number) { number == value_of_digits(digits_in(text), 10) }
  claim if result is not none {
    every c in text.bytes { c is '0'..='9' | ',' | '+' }
  }

  proof replacing_drops_commas(text)
  number = try text.replace(",", "").to_int()
  if text.starts_with("-") or not (0 <= number <= largest_budget) { return none }
  if text.has(',') and text != number.with_commas() { return none }
  proof reads_its_digits(text.replace(",", ""), number)
  prove digits_in(text.replace(",", "")) == digits_in(text)
  number
}

// A budget that can't be read buys nothing.
pub fn Budget.checks(self) -> Size {
  claim if self == :unreadable { result == 0 }

  match self {
    :exact(checks) | :rounded_down(checks) => checks
    :unreadable => 0
  }
}

// Every whole number up to a billion is accepted, with or without its commas.
pub proof fn whole_budgets_are_read(checks: Size) {
  require checks <= 1_000_000_000
  claim read_budget("{checks}") == :exact(checks)
  claim read_budget(checks.with_commas()) == :exact(checks)

  replacing_drops_commas("{checks}")
  replacing_drops_commas(decimal_with_commas(checks))
  decimal_without_commas(checks)
}

proof fn replacing_drops_commas(text: [u8]) {
  decreases text.size
  claim text.replace(",", "") == text.filter(c => c != ',')

  if text.find_bytes(",") is some(at) { replacing_drops_commas(text[at + 1..]) }
}

proof fn reads_its_digits(text: [u8], number: Int) {
  require parsed_int(text) == number, number >= 0
  claim number == value_of_digits(digits_in(text), 10)

  sign = Int(text.starts_with("-") or text.starts_with("+"))
  prove digits_in(text[sign..]) == text[sign..]
}
