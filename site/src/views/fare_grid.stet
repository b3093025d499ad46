// A grid with a cell for each fare: routes go down it, and days before departure go across.
import ../rules/focus { Focus }
import ../rules/network { RouteName, day_of, days_on_sale, route_of }

// `shade` runs from 0 to 5, and is none where nothing is known.
pub data Cell { shade: Int?, tip: Text }

// Each of the five steps is the least value that gets the next shade.
pub fn shade_of(value: Int, steps: [Int]) -> Int { steps.count(step => value >= step) }

pub view FareGrid(cells: [Cell], focus: Focus, label: Str) {
  <div class="fare-grid" role="img" aria-label={label}>
    for fare, cell in cells key fare {
      <i
        class="shade"
        class.faded={not focus.has(route_of(fare), day_of(fare))}
        data-shade={cell.shade}
        data-tip={cell.tip}
      ></i>
    }
  </div>
}

// What a row of the grid is called. An invented route has its city beside it, if there's room.
pub view RouteLabel(name: RouteName) {
  if name.city is some(city) {
    <b>{name.destination}</b>
    <span class="wide-only">{city}</span>
  } else {
    <b>{name.code()}</b>
  }
}

pub view DayAxis() {
  <div class="day-axis" aria-hidden="true">
    for day in 0..days_on_sale by 7 {
      <span style.grid-column-start={day + 1}>{day}</span>
    }
  </div>
}

pub view ShadeKey(title: Str, labels: [Text], has_unknown: Bool = false) {
  <p class="shade-key">
    <span>{title}</span>
    for shade, label in labels key shade {
      <span><i class="shade" data-shade={shade}></i>{label}</span>
    }
    if has_unknown { <span><i class="shade"></i>"unknown"</span> }
  </p>
}
