test "a scale reaches its largest value in round steps" {
  expect scale_for(0.0) == Scale { step: 1, steps: 1 }
  expect scale_for(17.2) == Scale { step: 5, steps: 4 }
  expect scale_for(100.0) == Scale { step: 20, steps: 5 }
  expect scale_for(2600.0).ticks().map(tick => tick.label) == ["0", "1,000", "2,000", "3,000"]
}

test "a path runs from the bottom left of the plot to its top right" {
  expect short_plot.path([Spot { x: 0.0, y: 0.0 }, Spot { x: 1.0, y: 1.0 }]) == "M40 136L426 8"
}
