import test_tabs { css, open_tab }
import ../plain_plan
import ../rules/invent { invent }

with test_tabs

test "the schedule starts with the fare that's refreshed most often" {
  tab = open_tab("/")
  tab.click("New York")
  tab.type("Most days out", "3")
  tab.type("Price checks a day", "9")
  fares = plain_plan.spend(plain_plan.fares(invent(1), [:new_york], 0, 3), 9)
  expect fares.map(it => it.checks) == [3, 2, 2, 2]
  expect tab.texts(css(".schedule tbody td")) == [
    "New York",
    "0 days out",
    "6 h",
    "3",
    fares[0].avoided().to_fixed(2),
    "New York",
    "1–3 days out",
    "8 h",
    "6",
    fares[1..].sum(it => it.avoided()).to_fixed(2),
  ]
}

test "following the downloaded intervals for a day uses the budget exactly" {
  tab = open_tab("/")
  tab.type("Price checks a day", "777")
  tab.click("Download CSV")
  var made = 0
  for line in tab.downloads()[0].text().lines()[1..] {
    numbers = line.split(',').list()[1..4].map(cell => cell.to_int() else panic("not a number"))
    var minute = numbers[2]
    while minute < 24 * 60 {
      made += numbers[1] - numbers[0] + 1
      minute += numbers[2]
    }
  }

  expect made == 777
}

test "with no budget, the table says what to do and there's nothing to download" {
  tab = open_tab("/")
  tab.type("Price checks a day", "0")
  expect tab.has_text(css(".schedule"), "No checks are planned.")
  expect tab.is_disabled("Download CSV")
}

test "a late page of a long schedule doesn't leave a short one blank" {
  tab = open_tab("/")
  tab.click("Next page")
  tab.type("Price checks a day", "1")
  expect tab.texts(css(".schedule tbody td"))[..4] == ["New York", "0 days out", "12 h", "1"]
}
