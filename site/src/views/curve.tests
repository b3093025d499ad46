fn point(observed: ObservedShare?) -> Point { Point { observed, tone: "rose" } }

test "a line breaks where nothing is known" {
  half = point(ObservedShare { share: 0.5, low: 0.0, high: 1.0 })
  placed = place([half, half, point(none), half], Scale { step: 20, steps: 5 })
  expect line_through(placed) == "M88.3 72L184.8 72M377.8 72"
  expect band_around(runs(placed)[0]) == "M88.3 8L184.8 8L184.8 136L88.3 136"
}
