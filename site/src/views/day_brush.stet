// The two ways to choose days before departure: dragging across the map, and a slider below it.
import widgets/range_slider { Range }
import ../dashboard
import ../rules/brush { day_under }
import ../rules/focus { Days, all_days }
import ../rules/network { days_on_sale, last_day }

pub view DayBrush(children: view()) {
  live days = dashboard.focus.days

  <div
    class="brush"
    on.pointerdown={
      if event.button == 0 {
        dashboard.start_drag(event.id, day_under(event.x, event.width))
      }
    }
    on.pointermove={dashboard.drag_to(event.id, day_under(event.x, event.width))}
    on.pointerup={dashboard.finish_drag(event.id, day_under(event.x, event.width))}
    on.pointercancel={dashboard.cancel_drag()}
  >
    children()
    if @days != all_days {
      <div
        class="window"
        style.left="{across(@days.first)}%"
        style.width="{across(@days.size())}%"
      ></div>
    }
  </div>
}

pub view DaySlider() {
  live days = dashboard.focus.days
  var range = Range { low: 0, high: last_day }

  // The slider can only be tied to a var, so that has to follow the days when they're brushed.
  task follow_focus {
    restart on @days

    @range = Range { low: @days.first, high: @days.last }
  }

  <div
    class="day-slider"
    on.input={dashboard.show_days(Days { first: @range.low, last: @range.high })}
  >
    <range_slider.Slider
      aria-label="Days before departure"
      low_label="Fewest days out"
      high_label="Most days out"
      max={last_day}
      value={edit @range}
    />
  </div>
}

fn across(days: Int) -> F64 { (100.0 * F64(days) / F64(days_on_sale)).round_to(3) }
