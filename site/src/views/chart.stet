// The parts that the line charts share. Within a chart, both x and y run from 0 to 1.

const width = 440.0
const left = 40.0
const right = width - 14.0
const top = 8.0
const room_below = 36.0

// A point at 0% or 100% sticks out of the plot by up to this much.
const overhang = 4.0

pub data Spot { x: F64, y: F64 }
pub data Tick { at: F64, label: Text }

// The rectangle inside a chart's axes. All the charts are equally wide.
pub data Plot { height: F64 }

pub const short_plot = Plot { height: 128.0 }
pub const tall_plot = Plot { height: 256.0 }

pub fn Plot.x(self, x: F64) -> F64 { (left + x * (right - left)).round_to(1) }
pub fn Plot.y(self, y: F64) -> F64 { (top + (1.0 - y) * @height).round_to(1) }

pub fn Plot.path(self, spots: [Spot]) -> Text {
  if spots.is_empty() { return "" }
  "M" + spots.map(spot => "{@x(spot.x)} {@y(spot.y)}").join("L")
}

// An axis from zero that's marked in round steps. `step` and `end()` count in the last of its
// decimal `places`, so a step of 5 with two places is 0.05.
pub data Scale { step: Int, steps: Int, places: Int = 0 }

// The scale that reaches `largest` in the finest whole steps, using at most five of them.
pub fn scale_for(largest: F64) -> Scale {
  var power = 1
  loop {
    for step in [power, 2 * power, 5 * power] {
      steps = (largest / F64(step)).ceil().to_int_clamped(1, 6)
      if steps <= 5 { return Scale { step, steps } }
    }

    power *= 10
  }
}

// Like `scale_for`, but its steps are fractions if `largest` is no more than 1.
pub fn fine_scale_for(largest: F64) -> Scale {
  // A sum that should be exactly 1 can come to a hair more.
  amount = largest.round_to(12)
  if not (0.0 < amount <= 1.0) { return scale_for(largest) }

  // Up to 2.5, five steps of a half would be finer than any whole step.
  var places = 1
  while shifted(amount, places) <= 2.5 { places += 1 }
  Scale { ..scale_for(shifted(amount, places)), places }
}

fn shifted(value: F64, places: Int) -> F64 { value * F64(10.pow(places)) }

pub fn Scale.end(self) -> Int { @step * @steps }
pub fn Scale.place(self, value: F64) -> F64 { shifted(value, @places) / F64(@end()) }

pub fn Scale.ticks(self, unit: Str = "") -> List<Tick> {
  List.filled_by(@steps + 1, i => Tick {
    at: F64(i) / F64(@steps),
    label: "{@label(i * @step)}{unit}",
  })
}

fn Scale.label(self, mark: Int) -> Text {
  if @places == 0 or mark == 0 { return mark.with_commas() }
  F64.from_decimal(mark, -@places).to_fixed(@places)
}

// Each of the `tips` belongs to an equal slice of the plot. The slices lie over all that's drawn,
// so no line or point can keep the pointer from one, and Tab stops at each.
pub view Chart(
  plot: Plot,
  label: Str,
  x_title: Str,
  x_ticks: [Tick],
  y_ticks: [Tick],
  tips: [Text] = [],
  children: view(),
) {
  bottom = plot.y(0.0)

  <svg
    class="chart"
    viewBox="0 0 {width} {bottom + room_below}"
    role={if tips.is_empty() { "img" } else { "group" }}
    aria-label={label}
  >
    for i, tick in y_ticks key i {
      <line x1={left} x2={right} y1={plot.y(tick.at)} y2={plot.y(tick.at)}/>
      <text class="y-tick" x={left - 7.0} y={plot.y(tick.at) + 4.0}>{tick.label}</text>
    }
    for i, tick in x_ticks key i {
      <text class="x-tick" x={plot.x(tick.at)} y={bottom + 16.0}>{tick.label}</text>
    }
    <text x={plot.x(0.5)} y={bottom + room_below - 3.0}>{x_title}</text>
    children()
    for i, tip in tips key i {
      <rect
        class="slice"
        x={plot.x(F64(i) / F64(tips.size))}
        y={top - overhang}
        width={(right - left) / F64(tips.size)}
        height={plot.height + 2.0 * overhang}
        tabindex="0"
        role="img"
        aria-label={tip}
        data-tip={tip}
      />
    }
  </svg>
}
