test "whole numbers are read as they're written" {
  expect ["0", " 600 ", "1,200", "7.", "7.00"].map(text => read_budget(text))
    == [Budget.exact(0), Budget.exact(600), Budget.exact(1200), Budget.exact(7), Budget.exact(7)]
}

test "a fraction is never rounded up" {
  expect read_budget("12.99") == :rounded_down(12)
  expect read_budget("0.5") == :rounded_down(0)
}

test "anything else buys nothing" {
  text = each("", "lots", "-3", "-0.5", "12,5", "1.5e3", "1.2.3", "99999999999999999999")
  expect read_budget(text) == :unreadable
  expect read_budget(text).checks() == 0
}
