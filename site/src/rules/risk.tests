import ./network { fare_id }
import ./samples { left, london, moved }

test "a fare that rises once a day is stale for 1/e of its shoppers" {
  risk = Risk(36_788, 100_000, 1, 28)
  expect risk.pace.is_near(1.0, 0.001)

  // Refreshed twice a day, the share is 1 - (1 - e^-0.5) / 0.5, which is 0.21306.
  expect risk.surprises_with(1).is_near(21_306.0 / 28.0, 0.1)
}

test "for a fare that seldom rises, halving the interval halves the surprises" {
  risk = Risk(84, 1_000_000, 3, 28)
  expect risk.surprises_with(0).is_near(1.0, 0.0001)
  expect risk.surprises_with(1).is_near(0.5, 0.0001)
  expect risk.surprises_with(3).is_near(0.25, 0.0001)
}

test "a fare that nearly always rises is taken to do so every half hour" {
  expect Risk(97, 100, 1, 28).pace < 48.0
  expect [98, 100].map(rises => Risk(rises, 100, 1, 28).pace) == [48.0, 48.0]
}

test "neither drops nor unknown quotes change a fare's risk" {
  rises = [moved(30), moved(30)]
  usual = risks(Survey(rises + [moved(0), moved(0)]), 28)
  expect usual[fare_id(london, 10)].surprises.is_near(2.0 / 3.0 / 28.0, 0.000001)
  expect risks(Survey(rises + [moved(-30), moved(-90)]), 28) == usual
  expect risks(Survey(rises + [moved(0), moved(0), left(), left()]), 28) == usual
}

test "surprises a day are over the dates that were logged" {
  counted = Survey([moved(30), moved(30), moved(0)])
  for (dates, surprises) in [(1, 2.0 / 3.0), (2, 1.0 / 3.0), (400, 1.0 / 600.0)] {
    expect risks(counted, dates)[fare_id(london, 10)].surprises.is_near(surprises, 0.000000001)
  }
}
