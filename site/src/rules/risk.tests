import ./network { fare_id }
import ./samples { left, london, moved }

test "a fare that rises once a day is stale for 1/e of its shoppers" {
  risk = Risk(36_788, 100_000, 1, 28)
  expect risk.pace.is_near(1.0, 0.001)

  // Refreshed twice a day, the share is 1 - (1 - e^-0.5) / 0.5, which is 0.21306.
  expect risk.surprises_with(1).is_near(21_306.0 / 28.0, 0.1)
}

test "for a fare that seldom rises, halving the interval halves the surprises" {
  risk = Risk(84, 1_000_000, 3, 28)
  expect risk.surprises_with(0).is_near(1.0, 0.0001)
  expect risk.surprises_with(1).is_near(0.5, 0.0001)
  expect risk.surprises_with(3).is_near(0.25, 0.0001)
}

test "neither drops nor unknown quotes change a fare's risk" {
  rises = [moved(30), moved(30)]
  usual = risks(Survey(rises + [moved(0), moved(0)]), 28)
  expect usual[fare_id(london, 10)].surprises.is_near(2.0 / 3.0 / 28.0, 0.000001)
  expect risks(Survey(rises + [moved(-30), moved(-90)]), 28) == usual
  expect risks(Survey(rises + [moved(0), moved(0), left(), left()]), 28) == usual
}

test "no check is useful where no rise was seen" {
  expect useful_checks(risks(Survey([left(), moved(0), moved(-20)]), 28), 28).is_empty()
}

test "each check avoids less than the last, and together no more than there was" (
  rises: u16,
  others: u16,
) {
  risk = Risk(rises, Int(rises) + others, 3, 28)
  worths = useful_checks([risk], 28).map(check => check.worth)
  expect worths.reversed().is_sorted()
  expect in_surprises(worths.sum(), 28) <= risk.surprises
}

test "surprises a day are over the dates that were logged" {
  counted = Survey([moved(30), moved(30), moved(0)])
  for (dates, surprises) in [(1, 2.0 / 3.0), (2, 1.0 / 3.0), (400, 1.0 / 600.0)] {
    expect risks(counted, dates)[fare_id(london, 10)].surprises.is_near(surprises, 0.000000001)
  }
}

type Dates = Int where 1 <= it <= 2_000_000

test "however long the log, one rise makes all of a fare's checks worth their estimate" (
  dates: Dates,
  others: u16,
) {
  risk = Risk(1, Int(others) + 1, 9, dates)
  checks = useful_checks([risk], dates)
  expect checks.size == 23
  expect in_surprises(checks.sum(check => check.worth), dates)
    .is_near(risk.surprises - risk.surprises_with(23), 0.003 * risk.surprises)
}
