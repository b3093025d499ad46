test "a scale reaches its largest value in round steps" {
  expect scale_for(0.0) == Scale { step: 1, steps: 1 }
  expect scale_for(17.2) == Scale { step: 5, steps: 4 }
  expect scale_for(100.0) == Scale { step: 20, steps: 5 }
  expect scale_for(2600.0).ticks().map(tick => tick.label) == ["0", "1,000", "2,000", "3,000"]
}

fn labels(largest: F64) -> Text {
  fine_scale_for(largest).ticks().map(tick => tick.label).join(" ")
}

test labels {
  0.0                => "0 1"
  0.004              => "0 0.001 0.002 0.003 0.004"
  0.11               => "0 0.05 0.10 0.15"
  1.0                => "0 0.2 0.4 0.6 0.8 1.0"
  1.0000000000000002 => "0 0.2 0.4 0.6 0.8 1.0"
  1.00001            => "0 1 2"
}

type Digits = Int where 1 <= it <= 9999
type Places = Int where 0 <= it <= 6

test "a fine scale has any amount in its upper half, and is whole above 1" (
  digits: Digits,
  places: Places,
) {
  amount = F64.from_decimal(digits, -places)
  scale = fine_scale_for(amount)
  expect 0.5 < scale.place(amount) <= 1.0
  expect Set.of(scale.ticks().map(tick => tick.label)).size == scale.steps + 1
  if amount > 1.0 { expect scale == scale_for(amount) }
}

test "a path runs from the bottom left of the plot to its top right" {
  expect short_plot.path([Spot { x: 0.0, y: 0.0 }, Spot { x: 1.0, y: 1.0 }]) == "M40 136L426 8"
}
