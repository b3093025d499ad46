import test_tabs { BrowserTab, css, open_tab, role, wait }
import ../page_helpers { text_of }
import ../plain
import ../rules/invent { invent }

with test_tabs

const map = css(".brush")

fn x_of(tab: BrowserTab, day: Int) -> F64 { tab.bounding_box(map).width * (F64(day) + 0.5) / 60.0 }

fn hold_and_move(tab: BrowserTab, from: Int, to: Int) {
  tab.point_at(map, x_of(tab, from), 80.0)
  tab.pointer_down()
  tab.point_at(map, x_of(tab, to), 80.0)
}

fn sweep(tab: BrowserTab, from: Int, to: Int) {
  hold_and_move(tab, from, to)
  tab.pointer_up()
}

fn title(tab: BrowserTab) -> Text { text_of(tab, ".focus-bar p") }

test "brushing reshapes the figures while the pointer is still down" {
  tab = open_tab("/")
  tab.click("Denver")
  hold_and_move(tab, 28, 21)
  expect title(tab) == "Denver, 21–28 days out"
  searches = invent(1)
  figures = plain.headline_figures(plain.within(searches, [:denver], 21, 28))
  expect tab.texts(css(".summary .figure")) == figures
  expect tab.texts(css(".route-share"))[5] == figures[0]
  expect (tab.value("Fewest days out"), tab.value("Most days out")) == ("21", "28")

  window = tab.bounding_box(css(".brush .window"))
  whole = tab.bounding_box(map)
  expect (window.x - whole.x).is_near(whole.width * 21.0 / 60.0, 1.0)
  expect window.width.is_near(whole.width * 8.0 / 60.0, 1.0)
}

test "a range can be slid, stretched and dragged off the edge, and then stays put" {
  tab = open_tab("/")
  sweep(tab, 10, 20)
  sweep(tab, 15, 18)
  expect title(tab) == "All routes, 13–23 days out"
  sweep(tab, 13, -8)
  expect title(tab) == "All routes, 0–23 days out"
  tab.point_at(map, x_of(tab, 40), 80.0)
  expect title(tab) == "All routes, 0–23 days out"
}

test "Escape gives up a drag, and moving on doesn't restart it" {
  tab = open_tab("/")
  sweep(tab, 10, 20)
  hold_and_move(tab, 30, 40)
  expect title(tab) == "All routes, 30–40 days out"
  tab.press("escape")
  tab.point_at(map, x_of(tab, 45), 80.0)
  tab.pointer_up()
  expect title(tab) == "All routes, 10–20 days out"
}

test "an interrupted touch leaves the days as they were" {
  tab = open_tab("/")
  tab.finger_down(map, x_of(tab, 5), 80.0)
  tab.finger_move(map, x_of(tab, 25), 80.0)
  expect title(tab) == "All routes, 5–25 days out"
  tab.cancel_touch()
  expect title(tab) == "All routes, any day"
}

test "the slider chooses days without a pointer, and follows a reset" {
  tab = open_tab("/")
  tab.type("Most days out", "6")
  tab.type("Fewest days out", "2")
  expect title(tab) == "All routes, 2–6 days out"
  tab.click("Show everything")
  expect (tab.value("Fewest days out"), tab.value("Most days out")) == ("0", "59")
}

test "a drag can start under a tooltip" {
  tab = open_tab("/")
  tab.point_at(map, x_of(tab, 20), 80.0)
  wait(1s)
  (tip, whole) = (tab.bounding_box(role(:tooltip)), tab.bounding_box(map))
  tab.point_at(map, x_of(tab, 22), tip.y + tip.height / 2.0 - whole.y)
  tab.pointer_down()
  tab.point_at(map, x_of(tab, 30), 80.0)
  tab.pointer_up()
  expect title(tab) == "All routes, 22–30 days out"
}

test "a second finger takes over, and the first no longer counts" {
  tab = open_tab("/")
  tab.finger_down(map, x_of(tab, 5), 80.0)
  tab.finger_down(map, x_of(tab, 40), 80.0, finger: 2)
  tab.finger_up()
  expect title(tab) == "All routes, any day"
  tab.finger_up(finger: 2)
  expect title(tab) == "All routes, 40 days out"
}
