import test_tabs { BrowserTab, css, open_tab }
import ../page_helpers {
  download, focus_on_days, focus_on_fare, minimum_field, open_log, plan_figures, schedule_lines,
  whole_number,
}
import ../plain_plan
import ../rules/invent { invent }
import ../rules/destinations { Destination }
import ../rules/sample_logs { log_of, small_rows }

with test_tabs

test "the schedule starts with the fare that's refreshed most often" {
  tab = open_tab("/")
  tab.click("New York")
  focus_on_days(tab, 0, 3)
  tab.type("Price checks a day", "9")
  fares = plain_plan.spend(plain_plan.fares(invent(1), [:new_york], 0, 3), 9)
  expect fares.map(it => it.checks) == [3, 2, 2, 2]
  expect tab.texts(css(".schedule tbody td")) == [
    "New York",
    "0 days out",
    "6 h",
    "3",
    fares[0].avoided().to_fixed(2),
    "New York",
    "1–3 days out",
    "8 h",
    "6",
    fares[1..].sum(it => it.avoided()).to_fixed(2),
  ]
}

test "following the downloaded intervals for a day uses the budget exactly" {
  tab = open_tab("/")
  tab.type("Price checks a day", "777")
  var made = 0
  for line in schedule_lines(tab) {
    numbers = line.split(',').list()[1..4].map(cell => whole_number(cell))
    var minute = numbers[2]
    while minute < 24 * 60 {
      made += numbers[1] - numbers[0] + 1
      minute += numbers[2]
    }
  }

  expect made == 777
}

test "with no budget, the table says what to do and there's nothing to download" {
  tab = open_tab("/")
  tab.type("Price checks a day", "0")
  expect tab.has_text(css(".schedule"), "No checks are planned.")
  expect tab.is_disabled("Download CSV")
}

test "on a desktop, the download button is beside the note" {
  tab = open_tab("/")
  tab.resize(1280, 800)
  note = tab.bounding_box(css(".schedule hgroup"))
  expect tab.bounding_box("Download CSV").x >= note.x + note.width
}

test "a late page of a long schedule doesn't leave a short one blank" {
  tab = open_tab("/")
  tab.click("Next page")
  tab.type("Price checks a day", "1")
  expect tab.texts(css(".schedule tbody td"))[..4] == ["New York", "0 days out", "12 h", "1"]
}

fn listed_times(line: Str) -> List<Int> {
  line.split(',').list()[6].split(' ').list().map(time => whole_number(time))
}

// The checks in a day of someone who makes just those that the file lists.
fn listed_checks(file: [Text]) -> Int {
  file[1..].sum(line => {
    cells = line.split(',').list()
    (whole_number(cells[2]) - whole_number(cells[1]) + 1) * listed_times(line).size
  })
}

test "the download for a budget of 1 lists one check" {
  tab = open_tab("/")
  tab.type("Price checks a day", "1")
  expect download(tab) == [
    "route,from_days_out,to_days_out,refresh_minutes,checks_a_day,surprises_avoided_a_day,check_at_minutes_after_daily_reload",
    "BOS-LGA,0,0,720,1,2.883,720",
  ]
}

test "a fresh page's download lists 600 checks" {
  tab = open_tab("/")
  file = download(tab)
  expect (file[1..].size, listed_checks(file)) == (73, 600)
  expect file[1]
    == "BOS-LGA,0,1,103,26,11.771,103 206 309 412 515 618 721 824 927 1030 1133 1236 1339"
  expect plan_figures(tab)[0] == "112.6"
  expect tab.has_text(css(".schedule hgroup"), "The download lists the time of every check.")
  expect tab.count(css(".schedule thead th")) == 5
}

test "the download lists exactly the checks that the page says are used" {
  tab = open_tab("/")
  for (budget, used) in [("2.99", 2), ("3,000", 3000), ("1,000,000,000", 13_501)] {
    tab.type("Price checks a day", budget)
    expect plan_figures(tab)[2] == used.with_commas()
    expect listed_checks(download(tab)) == used
  }
}

test "the download lists no check for a fraction of the budget" {
  tab = open_tab("/")
  focus_on_fare(tab, "New York", 0)
  tab.type("Price checks a day", "6.9")
  expect schedule_lines(tab) == ["BOS-LGA,0,0,206,6,5.483,206 412 618 824 1030 1236"]
}

test "the download never lists the reload, whether or not the interval divides the day" {
  tab = open_tab("/")
  focus_on_fare(tab, "Seattle", 59)
  expect schedule_lines(tab).map(listed_times) == [List.filled_by(23, i => 60 + 60 * i)]
  tab.type("Price checks a day", "22")
  expect schedule_lines(tab).map(listed_times) == [List.filled_by(22, i => 63 + 63 * i)]
}

test "a gain that's too small to round to a hundredth isn't shown as none" {
  tab = open_tab("/")
  focus_on_fare(tab, "Seattle", 59)
  tab.type("Price checks a day", "1")
  expect tab.texts(css(".schedule tbody td")) == ["Seattle", "59 days out", "12 h", "1", "< 0.01"]
  expect schedule_lines(tab) == ["BOS-SEA,59,59,720,1,0.004,720"]
  tab.type("Price checks a day", "6")
  expect tab.texts(css(".schedule tbody td")).last() == "0.01"
}

// Whether a reader would come away with this amount, and with more than nothing.
fn reads_as(shown: Str, amount: F64) -> Bool {
  if shown == "< 0.01" { return 0.0 < amount < 0.005 }
  shown.to_float() is some(figure) and figure > 0.0 and figure.is_near(amount, 0.005)
}

// Each route's last day is quiet, so the amounts fall on both sides of what can be rounded.
test "every gain reads as its amount, and the page never says “about <”" {
  set_time_limit(120s)
  searches = invent(1)
  tab = open_tab("/")
  for route in Destination.all {
    focus_on_fare(tab, route.city, 59)
    fare = plain_plan.fares(searches, [route], 59, 59)[0]
    for budget in [1, 2, 23] {
      tab.type("Price checks a day", "{budget}")
      gains = tab.texts(css(".schedule tbody td:nth-child(5)"))
      expect gains.size == Int(fare.surprises > 0.0)
      expect gains.all(gain => reads_as(gain, fare.avoided_by(budget)))
      expect not tab.has_text(css("body"), "about <")
      expect tab.has_text(css(".budget-row"), "under") == (0.0 < fare.surprises < 0.05)
    }

    tab.click(route.city)
  }
}

test "gains are sorted by their true amounts, and not by how they read" {
  tab = open_tab("/")
  tab.click("Seattle")
  tab.click("Lisbon")
  focus_on_days(tab, 45, 59)
  tab.type("Price checks a day", "28")
  tab.click("Surprises avoided a day")

  // These avoid 0.004, 0.008 and 0.013.
  expect tab.texts(css(".schedule tbody td:nth-child(2)"))[..3]
    == ["59 days out", "46 days out", "52 days out"]
  expect tab.texts(css(".schedule tbody td:nth-child(5)"))[..3] == ["< 0.01", "0.01", "0.01"]
}

test "the schedule tells checks that avoid nothing from those whose gain is unknown" {
  tab = open_tab("/")

  // This fare that held is evidence for 2 days out, but not for the days before it.
  open_log(tab, log_of(small_rows + ["2027-01-07,SFO-SEA,3,60,150,150,,,,no"]))
  tab.type(minimum_field, "12 hours")
  tab.type("Price checks a day", "9")
  expect schedule_lines(tab) == [
    "ATL-ORD,0,2,720,3,,720",
    "JFK-LAX,0,2,720,3,0.188,720",
    "SFO-SEA,0,2,720,3,0.000000,720",
  ]
  gains = css(".schedule tbody td:nth-child(5)")
  expect tab.texts(gains) == ["0.19", "0.00", "unknown"]
  focus_on_days(tab, 0, 1)
  expect tab.texts(gains).count(gain => gain == "unknown") == 2
}
