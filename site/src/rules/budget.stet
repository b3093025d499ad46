// Reading the budget that someone has typed.

const largest_budget = 1_000_000_000

// Part of a check can't be bought, so a fraction is rounded down.
pub type Budget = exact(Size) | rounded_down(Size) | unreadable

pub fn read_budget(typed: Str) -> Budget {
  (whole, fraction) = typed.trim().cut('.')
  checks = read_whole_number(whole) else return :unreadable
  digits = fraction else ""
  if not digits.bytes.all(digit => digit.is_digit()) { return :unreadable }
  if digits.bytes.all(digit => digit == '0') { :exact(checks) } else { :rounded_down(checks) }
}

// Commas are only accepted between thousands, since "12,5" may have been meant as twelve and a
// half.
fn read_whole_number(text: Str) -> Size? {
  number = try text.replace(",", "").to_int()
  if text.starts_with("-") or not (0 <= number <= largest_budget) { return none }
  if text.has(',') and text != number.with_commas() { return none }
  number
}

// A budget that can't be read buys nothing.
pub fn Budget.checks(self) -> Size {
  match self {
    :exact(checks) | :rounded_down(checks) => checks
    :unreadable => 0
  }
}
