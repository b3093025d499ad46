import test_tabs { BrowserTab, css, open_tab }
import ../page_helpers { focus_on_days, open_log }
import ../rules/invent { invent }
import ../rules/sample_logs { log_of }

with test_tabs

// The amounts on a receipt, in cents: displayed, fare change, bags, seats, currency and final
// price.
fn amounts(tab: BrowserTab, example: Str) -> List<Int> {
  tab.texts(css("[data-example={example}] dd")).map(text => {
    text.replace("−", "-").replace("$", "").replace(",", "").replace(".", "").to_int()
      else panic("not an amount")
  })
}

test "each receipt adds up, and is judged by its fare alone" {
  tab = open_tab("/")
  for _ in 0..4 {
    expect tab.texts(css(".stamp"))
      == ["Fare rose", "Fare held", "Fare held", "Fare dropped", "Unknown"]
    bills = ["real_rise", "extras", "currency", "hidden_drop"].map(example => amounts(tab, example))
    expect bills.all(bill => bill[..5].sum() == bill[5])
    expect bills[0][1] > 0
    expect bills[1][1] == 0 and bills[1][2] % 3500 == 0 and bills[1][2] + bills[1][3] > 0
    expect bills[2][1..4] == [0, 0, 0] and bills[2][4] != 0
    expect bills[3][1] < 0 and bills[3][5] > bills[3][0]
    expect tab.texts(css("[data-example=no_checkout] dd"))[1..] == ["?", "?"]

    tab.click("Show other searches")
    expect amounts(tab, "real_rise") != bills[0]
  }
}

test "the receipts come from the focus, which may have none of a kind" {
  tab = open_tab("/")
  tab.click("Seattle")
  expect tab.texts(css(".flight")) == List.filled(5, "BOS SEA")
  focus_on_days(tab, 58, 58)
  expect tab.texts(css("[data-example=real_rise] p")) == ["No search in focus is like this."]
}

test "a held fare with both bags and another currency is shown where there's no plainer one" {
  tab = open_tab("/")
  both = "2027-01-04,JFK-LAX,0,60,200,263,35,20,8,yes"
  bill = [20_000, 0, 3500, 2000, 800, 26_300].list()
  open_log(tab, log_of([both]))
  expect (amounts(tab, "extras"), amounts(tab, "currency")) == (bill, bill)
  expect tab.texts(css(".stamp")) == ["Fare held", "Fare held"]
  expect tab.count(css(".receipt p", text: "No search in focus is like this.")) == 3

  open_log(tab, log_of([both, "2027-01-04,JFK-LAX,0,60,200,235,35,,,yes"]))
  for _ in 0..10 {
    expect (amounts(tab, "extras").last(), amounts(tab, "currency")) == (some(23_500), bill)
    tab.click("Show other searches")
  }
}

test "a receipt tells one search's story" {
  tab = open_tab("/")
  for example in Example.all {
    search = example.find(invent(1), 0) else panic("every kind is among all the searches")
    card = "[data-example={example.name}]"
    (hours, minutes) = (search.quote_age / 60, search.quote_age % 60)
    expect tab.texts(css("{card} small"))
      == ["{search.days_out} days out, quote {hours} h {minutes} min old"]
    expect tab.texts(css("{card} dd"))[0] == "${search.quoted / 100}.00"
    expect tab.texts(css("{card} footer span"))
      == [if search.checkout?.is_booked == true { "Booked" } else { "Left" }]
  }
}

test "a fresh page's five receipts have their rows level" {
  tab = open_tab("/")
  tab.resize(1280, 800)
  for label in ["Displayed", "Final price"] {
    heights = tab.bounding_boxes(css(".receipt dt", text: label)).map(box => box.y)
    expect heights == List.filled(5, heights[0])
  }
}

// The widths give two to five receipts to a row, and include the narrowest that a receipt gets.
// Seattle's last days have no search for some of the receipts.
test "receipts that stand side by side have every row level, whatever wraps" {
  set_time_limit(120s)
  tab = open_tab("/")
  for step in ["Show other searches", "Show other searches", "Seattle"] {
    tab.click(step)
    if step == "Seattle" { focus_on_days(tab, 59, 59) }
    for width in [470, 720, 940, 1180, 1280, 1920] {
      tab.resize(width, 800)
      cards = tab.bounding_boxes(css(".receipt"))
      for part in [
        ".flight", "small", "dl > :first-child", ".judged", ".extra", ".total", "footer",
      ] {
        // Each receipt's top, with the heights of this part's rows in it.
        boxes = tab.bounding_boxes(css(".receipt {part}"))
        found = cards
          .map(card => (card.y, boxes.filter(box => box.overlaps(card)).map(box => box.y)))
          .filter(((_, rows)) => not rows.is_empty())
        for (top, rows) in found {
          expect found.all(((other_top, other_rows)) => other_top != top or other_rows == rows)
        }
      }
    }
  }
}
