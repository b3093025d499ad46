import ./destinations { invented_routes }
import ./samples { denver, london, miami }

test "shares and money" {
  expect percent(0.12345) == "12.3%"
  expect percent(none) == "unknown"
  expect [-5, 0, 123_450].map(cents => signed_dollars(cents)) == ["−$0.05", "$0.00", "+$1,234.50"]
  expect [dollars(149), dollars(150), dollars(123_456_700)] == ["$1", "$2", "$1,234,567"]
}

fn title(focus: Focus) -> Text { focus_title(focus, invented_routes) }

test "a focus is named by its routes and its days" {
  expect title(Focus {}) == "All routes, any day"
  expect title(Focus { picked: [miami], days: Days { first: 1, last: 1 } }) == "Miami, 1 day out"
  expect title(Focus { picked: [london, miami], days: Days { first: 0, last: 6 } })
    == "Miami and London, 0–6 days out"
  expect title(Focus { picked: [london, miami, denver] }) == "3 routes, any day"
}

test "estimates and intervals" {
  expect [0.0, 0.01, 12.34].map(number => tenths(number)) == ["0.0", "< 0.1", "12.3"]
  expect tenths(none) == "unknown"
  expect [0.0, 0.000001, 0.004999, 0.005, 12.345678].map(hundredths)
    == ["0.00", "< 0.01", "< 0.01", "0.01", "12.35"]
  expect [0.049999, 0.05, 12.34].map(roughly) == ["under 0.1", "about 0.1", "about 12.3"]
  expect [45, 60, 206].map(minutes => interval(minutes)) == ["45 min", "1 h", "3 h 26 min"]
}

test "a share reads as none or as the whole only if it is, and otherwise to the nearest tenth" (
  part: u16,
  rest: u16,
) {
  for (count, others) in [(Int(part), Int(rest)), (part % 3, rest), (part, rest % 3)] {
    if count + others == 0 { continue }
    share = F64(count) / F64(count + others)
    match percent(share) {
      "0.0%" => expect count == 0
      "100.0%" => expect others == 0
      "< 0.1%" => expect 0.0 < share <= 0.0005
      "> 99.9%" => expect 0.9995 <= share < 1.0
      else => {
        shown = percent(share).trim_suffix("%").to_float() else panic("not a number")
        expect shown.is_near(100.0 * share, 0.050001)
      }
    }
  }
}

test "an amount reads as $0 only if it's nothing" {
  for cents in 0..200 {
    expect (dollars(cents) == "$0") == (cents == 0)
    expect (dollars(cents) == "less than $1") == (0 < cents < 50)
  }
}
