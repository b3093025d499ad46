// A line through observed shares, over a band that shows how sure they are.
import ../rules/curves { ObservedShare }
import ./chart { Scale, Spot, short_plot }

// `observed` is none where there were no checkouts. The line has a gap there, and doesn't fall
// to 0.
pub data Point { observed: ObservedShare?, tone: Literal }

data Placed { x: F64, y: F64, low: F64, high: F64 }

pub view Curve(points: [Point], scale: Scale, tone: Literal) {
  live placed = place(points, scale)

  <g class="curve {tone}">
    <path class="band" d={runs(@placed).map(run => band_around(run)).join("")}/>
    <path class="line" d={line_through(@placed)}/>
    for i, point in points key i {
      spot = @placed[i] else continue
      <circle class={point.tone} cx={short_plot.x(spot.x)} cy={short_plot.y(spot.y)} r="3.5"/>
    }
  </g>
}

// The same line for all the searches, to compare with those in focus.
pub view Ghost(points: [Point], scale: Scale) {
  <path class="ghost-line" d={line_through(place(points, scale))}/>
}

// Each point is in the middle of an equal slice of the chart. The scale is in percent.
fn place(points: [Point], scale: Scale) -> List<Placed?> {
  List.filled_by(points.size, i => {
    known = try points[i].observed
    Placed {
      x: (F64(i) + 0.5) / F64(points.size),
      y: scale.place(100.0 * known.share),
      low: scale.place(100.0 * known.low),
      high: scale.place(100.0 * known.high),
    }
  })
}

fn runs(placed: [Placed?]) -> List<List<Placed>> {
  placed.split_where(it => it is none).map(run => run.filter_map(it => it))
}

fn line_through(placed: [Placed?]) -> Text {
  runs(placed).map(run => short_plot.path(run.map(it => Spot { x: it.x, y: it.y }))).join("")
}

fn band_around(run: [Placed]) -> Text {
  upper = run.map(it => Spot { x: it.x, y: it.high })
  short_plot.path(upper + run.reversed().map(it => Spot { x: it.x, y: it.low }))
}
