import ./network { most_routes }
import ./risk { risks }
import ./samples { left, moved }
import ./survey { Survey }
import ./worth { in_surprises }

test "no check is useful where no rise was seen" {
  by_fare = risks(Survey([left(), moved(0), moved(-20)]), 28)
  expect checks_to_rank(by_fare, 28, :no_minimum, most_routes).is_empty()
}

test "each check avoids less than the last, and together no more than there was" (
  rises: u16,
  others: u16,
) {
  risk = Risk(rises, Int(rises) + others, 3, 28)
  worths = checks_to_rank([risk], 28, :no_minimum, 1).map(check => check.worth)
  expect worths.reversed().is_sorted()
  expect in_surprises(worths.sum(), 28) <= risk.surprises
}

type Dates = Int where 1 <= it <= 2_000_000

test "however long the log, one rise makes all of a fare's checks worth their estimate" (
  dates: Dates,
  others: u16,
) {
  risk = Risk(1, Int(others) + 1, 9, dates)
  checks = checks_to_rank([risk], dates, :no_minimum, 1)
  expect checks.size == 23
  expect in_surprises(checks.sum(check => check.worth), dates)
    .is_near(risk.surprises - risk.surprises_with(23), 0.003 * risk.surprises)
}
