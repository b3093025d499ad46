# Reviews

The bugs that these two reviews found have been fixed, and the owner has settled their questions.
README.md gives the answers, as rules and as limits.

## 2027-01-08, of 73020bb

Two bugs were found. Everything was tried on the built page, in Chromium.

- 300 mixes of log, focus, budget and minimum were compared with a separately written model of
  README.md's rules. The counts, estimates, costs and downloads agreed. No plan broke the budget, left
  the focus or missed a minimum that it could pay for.
- About 1,250 odd logs were opened: quotes and line ends in every short order, other encodings, extreme
  numbers and dates, and a log that's doubled, cut short or quoted inside another. That found bug 1.
- A log of 49 MB and 50 routes opened in 6 s, and each control then took under half a second. Choosing
  another file or inventing searches while it was being read worked, as did reopening a changed file.
- Odd budgets, Escape in a drag, the day slider, sorting and repeated replays showed nothing wrong.

### Bugs

**1. A row with both a stray CR and an unclosed quote loses the rows after it, without warning.** It
takes two faults in one row, so it should be rare. Open this, where `<CR>` is one carriage return:

    search_date,route,days_out,quote_age_minutes,quoted,final_price,bags,seats,exchange,booked,agent,note
    2027-01-04,JFK-LAX,0,60,200,200,,,,no,web,ok
    2027-01-04,JFK-LAX,0,60,200,200,,,,no,web<CR>,"cut short
    2027-01-04,JFK-LAX,0,900,200,230,,,,no,web,ok
    2027-01-04,JFK-LAX,0,900,200,230,,,,no,web,"ok"

- *Right answer:* the file is refused, as it is without the CR. README.md says that broken quoting
  refuses a file, and that every row is counted once.
- *What it did:* it opened as "1 row used, 0 out of range and 1 unreadable", and listed only line 3's
  CR. Lines 4 and 5, which both rose, are in no count, and the plan says "No rises were seen here".
  With 1,000 copies of line 4 the counts are the same, so 1,001 of 1,003 rows vanish.
- Other broken quoting after a stray CR is let through too, such as a row that ends `web<CR>,24" bag`.

**2. A small gain's percentage is shown as none.** This is minor. Open a log of one date and 50 routes,
where each of the 3,000 fares has one checkout that rose and four that held, and set a budget of 1.

- *Right answer:* "< 0.1%", since README.md says that a gain above zero is never shown as none.
- *What it did:* "Surprises avoided" read "0.5 of about 3000.0 a day, or 0.0%".
- The summary rounds the same way, though no rule covers it. One rise in 2,501 checkouts reads "0.0%",
  and a rise of 40 cents reads "up $0 on average".

### For the owner to decide

These follow from choices that README.md names, but each could hurt someone who acts on the plan.

1. **Should a route that always rises come last?** Give every day of JFK-LAX 100 rises in 100 checkouts,
   and every day of ATL-ORD 20 in 100. A budget of 60 all goes to ATL-ORD, under the label "Worst fares
   first". The estimate takes JFK-LAX to change too fast for a check to help much, and the page doesn't
   say so.
2. **Should the estimate use the ages of the quotes?** In a log where every quote is 5 minutes old and
   120 rose, the page says that refreshing every 2 h 11 min avoids 107.5 of them. No such schedule makes
   those quotes fresher. The page states its assumptions, but not that this log contradicts them.
3. **Should days with no searches share their neighbors' rises?** Take logs of one date and one route.
   With 100 rises in 1,000 checkouts, all 1 day out, the plan avoids "111.5 of about 116.7 a day", which
   is more than happened. With 30 rises in 100, all 7 days out, a budget of 1 goes to day 6, and a
   budget of 30 spends 20 on days 6 and 8, which nobody searched for.
4. **Should one row with no checkout add a route or a date?** That last log, moved to 10 days out, avoids
   13.2 a day with a budget of 6 and a minimum of 12 hours. One such row for a mistyped route takes half
   the budget, and the plan then avoids 0.0. One on a second date halves every figure "a day".
5. **Should a minimum that can't be met take the whole budget?** This is already open in README.md. On a
   fresh page, 1 hour isn't met, and cuts the plan from 112.6 to 43.6 a day, below the even spread's
   74.1. The page does say so.

## 2027-01-08, of 5eadbf6

This looked where the review above didn't. It found two bugs in what's shown, and no wrong figure. The
code is the same, so that review's bugs and questions are still open. Everything was tried on the
released page, in Chromium, with phones and high contrast emulated.

- 200 mixes of log and focus were compared with a separate count, using values at the edges of the
  curves' groups. The summary, both curves, the map, the worst weeks and the receipts' amounts agreed.
- 22 files of 20 to 47 MB each opened or were refused within 5 s. They were quoted, padded, accented,
  wide, all unreadable, or all on one line. Opening a large log 12 times leaked no memory, and it also
  opened with the worker's script missing.
- Replays of the whole network were within 4% of the estimate, on eight sets of searches and under
  three minimums. For the first set's worst weeks, the estimate was up to 11% low.
- Brushing by mouse and by touch, the slider's thumbs meeting, paging while the plan shrinks, Back,
  reloading, and widths from 280 pixels up showed nothing wrong.

### Bugs

**1. In high contrast mode, both maps are blank.** Open a fresh page with forced colors on, as a Windows
contrast theme does. In Chromium's DevTools, that's Rendering, and then `forced-colors: active`.

- *Right answer:* the cells can be told apart. Showing where fares go stale is the page's first job in
  SPEC.md, and the page asks the person to drag across that map.
- *What it did:* all 600 cells of each map were the color of the page, so nothing was drawn. The bars of
  rises by day and of the replay vanished too. So did the colors in the keys, so nothing says which
  curve is "Rose" and which is "Dropped". The figures, the curves and the schedule still showed.

**2. The receipts deny a search that has both extras and another currency.** This is minor. Open this,
where the fare held:

    search_date,route,days_out,quote_age_minutes,quoted,final_price,bags,seats,exchange,booked
    2027-01-04,JFK-LAX,0,60,200,263,35,20,8,yes

- *Right answer:* it's shown under "Bags and seats" or "Another currency", since it has both, and is
  just the higher bill without a higher fare that the section explains.
- *What it did:* all five receipts said "No search in focus is like this."

### For the owner to decide

1. **Should a rise of a cent weigh as much as one that loses the booking?** README.md counts a rise "by
   any amount". On every day of ATL-ORD, let 20 of 100 checkouts rise by a cent, and all book. On every
   day of JFK-LAX, let 5 of 100 rise by $200, and those five leave. A budget of 60 all goes to ATL-ORD,
   which lost no booking, under the label "Worst fares first".
2. **Should a new route be averaged over dates before it began?** Give each day of ATL-ORD 1 rise in 10
   checkouts on each of 28 dates, and each day of JFK-LAX 5 in 10 on the last date alone. JFK-LAX now
   has five times the surprises a day, but gets none of a budget of 60, and the page doesn't say why.
3. **Should the even spread count unknown fares as avoiding nothing?** Take one date and one route, with
   20 rises in 100 checkouts on each of days 0 to 6, and a budget of 8. The plan avoids 65.0 against 8.6
   "if spread evenly", since that also spreads checks over 52 unknown fares. Brush days 0 to 7, and it's
   65.0 against 64.7. The note that those fares are left out is only under the plan's figure.
4. **Should a phone be able to read a curve's figures?** README.md promises only pointing and Tab. On a
   touch screen, neither a tap nor a long press on a curve shows any, and nor does a tap on a map's
   cell. So there's no way there to see how few checkouts a point rests on.
