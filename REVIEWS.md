# Reviews

## 2027-01-08, of 73020bb

Two bugs were found. Everything was tried on the built page, in Chromium.

- 300 mixes of log, focus, budget and minimum were compared with a separately written model of
  README.md's rules. The counts, estimates, costs and downloads agreed. No plan broke the budget, left
  the focus or missed a minimum that it could pay for.
- About 1,250 odd logs were opened: quotes and line ends in every short order, other encodings, extreme
  numbers and dates, and a log that's doubled, cut short or quoted inside another. That found bug 1.
- A log of 49 MB and 50 routes opened in 6 s, and each control then took under half a second. Choosing
  another file or inventing searches while it was being read worked, as did reopening a changed file.
- Odd budgets, Escape in a drag, the day slider, sorting and repeated replays showed nothing wrong.

### Bugs

**1. A row with both a stray CR and an unclosed quote loses the rows after it, without warning.** It
takes two faults in one row, so it should be rare. Open this, where `<CR>` is one carriage return:

    search_date,route,days_out,quote_age_minutes,quoted,final_price,bags,seats,exchange,booked,agent,note
    2027-01-04,JFK-LAX,0,60,200,200,,,,no,web,ok
    2027-01-04,JFK-LAX,0,60,200,200,,,,no,web<CR>,"cut short
    2027-01-04,JFK-LAX,0,900,200,230,,,,no,web,ok
    2027-01-04,JFK-LAX,0,900,200,230,,,,no,web,"ok"

- *Right answer:* the file is refused, as it is without the CR. README.md says that broken quoting
  refuses a file, and that every row is counted once.
- *What it did:* it opened as "1 row used, 0 out of range and 1 unreadable", and listed only line 3's
  CR. Lines 4 and 5, which both rose, are in no count, and the plan says "No rises were seen here".
  With 1,000 copies of line 4 the counts are the same, so 1,001 of 1,003 rows vanish.
- Other broken quoting after a stray CR is let through too, such as a row that ends `web<CR>,24" bag`.

**2. A small gain's percentage is shown as none.** This is minor. Open a log of one date and 50 routes,
where each of the 3,000 fares has one checkout that rose and four that held, and set a budget of 1.

- *Right answer:* "< 0.1%", since README.md says that a gain above zero is never shown as none.
- *What it did:* "Surprises avoided" read "0.5 of about 3000.0 a day, or 0.0%".
- The summary rounds the same way, though no rule covers it. One rise in 2,501 checkouts reads "0.0%",
  and a rise of 40 cents reads "up $0 on average".

### For the owner to decide

These follow from choices that README.md names, but each could hurt someone who acts on the plan.

1. **Should a route that always rises come last?** Give every day of JFK-LAX 100 rises in 100 checkouts,
   and every day of ATL-ORD 20 in 100. A budget of 60 all goes to ATL-ORD, under the label "Worst fares
   first". The estimate takes JFK-LAX to change too fast for a check to help much, and the page doesn't
   say so.
2. **Should the estimate use the ages of the quotes?** In a log where every quote is 5 minutes old and
   120 rose, the page says that refreshing every 2 h 11 min avoids 107.5 of them. No such schedule makes
   those quotes fresher. The page states its assumptions, but not that this log contradicts them.
3. **Should days with no searches share their neighbors' rises?** Take logs of one date and one route.
   With 100 rises in 1,000 checkouts, all 1 day out, the plan avoids "111.5 of about 116.7 a day", which
   is more than happened. With 30 rises in 100, all 7 days out, a budget of 1 goes to day 6, and a
   budget of 30 spends 20 on days 6 and 8, which nobody searched for.
4. **Should one row with no checkout add a route or a date?** That last log, moved to 10 days out, avoids
   13.2 a day with a budget of 6 and a minimum of 12 hours. One such row for a mistyped route takes half
   the budget, and the plan then avoids 0.0. One on a second date halves every figure "a day".
5. **Should a minimum that can't be met take the whole budget?** This is already open in README.md. On a
   fresh page, 1 hour isn't met, and cuts the plan from 112.6 to 43.6 a day, below the even spread's
   74.1. The page does say so.
