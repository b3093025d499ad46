test "whole numbers are read as they're written" {
  expect ["0", " 600 ", "1,200", "7.", "7.00"].map(text => read_budget(text))
    == [Budget.exact(0), Budget.exact(600), Budget.exact(1200), Budget.exact(7), Budget.exact(7)]
}

test "a fraction is never rounded up" {
  expect read_budget("12.99") == :rounded_down(12)
  expect read_budget("0.5") == :rounded_down(0)
}

type Whole = Int where 0 <= it <= 1_000_000_000

test "any fraction is accepted, and buys nothing more" (whole: Whole, fraction: u32, zeros: u8) {
  expected = if fraction == 0 { Budget.exact(whole) } else { Budget.rounded_down(whole) }
  expect read_budget(" {whole.with_commas()}.{"0".repeat(zeros)}{fraction} ") == expected
  expect read_budget("{whole}.99999999999999999999").checks() == whole
}

test "anything else buys nothing" {
  text = each(
    "",
    "lots",
    "-3",
    "-0.5",
    "12,5",
    "1.5e3",
    "1.2.3",
    "99999999999999999999",
    "1,000,000,001",
    "1 200",
    "1,20",
    ",200",
    "1.200,5",
  )
  expect read_budget(text) == :unreadable
  expect read_budget(text).checks() == 0
}
