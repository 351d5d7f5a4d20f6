# Interest Curve Worksheet

This web page is for a junior trader. You type in government bond prices, and it builds an interest
curve one maturity at a time and points out the quotes that look wrong. You then enter your desk's
expected payments, and it shows what they're worth, which quotes drive that, and which bond trades
would offset them. It has no server, and keeps your sheet in the browser.

## Start it

    stet run --watch    # serves it at http://127.0.0.1:8080
    stet test           # the page tests need Chromium
    stet prove
    stet release        # writes the site to site/dist

## Value and hedge two payments

The page opens on made-up quotes, one of them mistyped. These steps replace them, and give the same
figures on any day.

1. In the **Sheet** menu, choose **Load the example**, which resets every setting, and then **Start
   a blank sheet**.
2. Set **Settlement** to 15 January 2027. If that's past, the page says how long ago it was.
3. Click **Add a bond**, and type these three. Press Tab between cells, and Enter after each row.

   | Maturity | Coupon | Price |
   |-|-|-|
   | `2027-07-15` | `0` | `98` |
   | `2028-01-15` | `6` | `101.85` |
   | `2029-08-31` | `4` | `99-16+` |

   Prices are clean, and the last is in 32nds. The discount factors come back as 0.980000, 0.960291
   and 0.896824.
4. Click **Add a payment**, and type these two, which the desk will receive.

   | Payment | Date | Amount |
   |-|-|-|
   | `Loan` | `2028-01-15` | `1,030,000` |
   | `Lease` | `2031-02-15` | `500k` |

   The loan is worth 989,100.00 and the lease \*421,726.75, so **Worth today** is \*1,410,826.75.
   The star means that the lease falls after the last bond.
5. Under **The trades**, type `10,000` as the **Lot** and press Enter. The list reads:

       Buy 30,000 of the 0% 15 Jul 2027
       Sell 580,000 of the 6% 15 Jan 2028
       Sell 850,000 of the 4% 31 Aug 2029

   The total risk is −265.24, which is what the desk loses if yields rise by one basis point (1 bp,
   or 0.01%). The trades cut that to −1.27.
6. Click **Book the trades**. They're added to **Holdings**, and the list reads "No trades".

You can also paste rows from a spreadsheet, click a bond to see its arithmetic, point at the chart
to value any date, try the trades with the slider, and download a CSV from **Sheet**.

## What's proved, and what's only tested

The proofs cover the calls that return in site/src/rules, with floating-point arithmetic as it runs.
They start from the values in a row, so none reaches the page or the reading of typed text. Making
and fitting a bond are proved to end without a panic, and building the curve is proved to end. For
the rest of the code, that's only tested.

### The rules that must always hold

1. **The finished curve reprices every included bond.** This is proved to within 0.000000001, and
   the page shows four places. The solver's answer is checked on every call, and the proof is that
   longer bonds then can't disturb it.
2. **Changing a long bond never moves the curve before the preceding maturity.** Take any bond in
   the curve, and add, remove or change a row that matures after it both before and afterward. It's
   proved that every discount factor and rate up to that bond's maturity stays the same to the last
   bit. That sorting the rows moves nothing is only tested.
3. **Coupon dates are counted back from maturity and never drift.** Each is a whole number of
   periods before maturity, on the same day of the month, or on the last day of a month that's too
   short or under the month-end rule. None after settlement is skipped, and a bond pays on just
   those dates. This is proved.
4. **A bond is what its row says.** Each coupon is the typed one over the number of payments a year,
   and 100 comes with the last. Interest accrues by actual days over the days in the period. It's
   never negative, is zero on a coupon date, and doesn't exceed the next payment by more than
   rounding. This is proved.
5. **A good bond isn't left out.** A ticked row is in the curve unless it's unfinished or has
   matured, a row above it is there with the same maturity, or the solver finds no rate for its
   price. Its status says which. This is proved, but that the solver finds a rate whenever there is
   one is only tested.
6. **Holdings, marks, the lot and the smallest trade never move the curve or a payment's value.**
   This is proved to the last bit.
7. **While there's a hedge bond, the total risk left is within the limit,** which is the risk of
   half a lot of every hedge bond. That includes skipped trades, and is judged before rounding to
   cents. The one exception is an endless trade, described under "The trades". While any trade is
   skipped, the rule is checked on every call, and it's proved that a total with a figure isn't over
   the limit. With every trade made it's only tested, and so is working out the risk of a lot.
8. **A trade that reaches the smallest size is just what it would be without that setting,** so a
   smallest trade of 0 skips nothing. This is proved, for the bond's risk and risk left too.
9. **The table, the list, the slider, the CSV and booking agree on which trades are made.** This is
   only tested.
10. **Booking leaves nothing more to trade, and each bond's risk is then what was shown as left.**
    For a whole sheet this is only tested. For one bond it's proved that once the desk holds the
    trade, the next is none, if it still wants the same face value.
11. **A click or a tap acts on what was under the pointer when you pressed. What you type is kept in
    that cell, or the page says that it wasn't.** This is only tested.

### The other rules

**No risk or trade is proved to be the right size.** These parts of the rules below are proved:

- Every payment and holding that should be counted is counted once, as its row has it. None is
  counted without a curve, or before settlement. Scaling a holding to its face value is only tested.
- Payments have no sensitivity to a bond if they all fall by the maturity before it.
- Once any bond is marked, one that isn't is never traded. Finding the nearest hedge bond on each
  side is proved too, but their shares are only tested.
- Rounding an exact amount to lots is proved.
- A small trade is either skipped or needed, as described below, and none is needed if skipping them
  all stays within the limit. Which are made, and that they stop at the limit, is only tested.
- For one trade, it's proved which holding it's booked to, that no other changes, and when it's
  refused.
- The rule about editing, removing and sorting rows is proved, and so is when a quote stops counting
  as made up.
- The century of a two-digit year is proved, and so are the dates that two numbers and a year can
  name. Finding them in the text, and refusing it if there are two, are only tested.

Everything else is only tested. That includes the curve's shape between and after maturities, that
its rates agree with its discount factors, yields, kinks, sensitivities, the rounding and adding up
of values, saving, undo, the CSV and all that the page draws.

The tests draw sheets with up to twelve bonds, every convention, and any holdings, marks, lot and
smallest trade. Some are priced off a known curve, and are compared with a model that shares no
arithmetic with the code. Others have any price that can be typed. Page tests read back figures
that a separate program worked out. One of them follows the example above, step by step.

## Rules

### The curve

- The forward rate is flat between maturities, and carries on after the last. Rates are continuously
  compounded, Actual/365.
- All the bonds pay once, twice or four times a year. There are no holidays, ex-dividend periods or
  odd first coupons. A coupon on the settlement date goes to the seller.
- A 30 April bond pays on 30 October. The US Treasury's month-end rule, under **Conventions**, makes
  that the 31st.
- A kink is a forward rate that lies more than 50 bp, or a limit that you choose, outside the range
  of its neighbors. The page doubts the quote without which the curve is smoothest, and gives the
  price that the others suggest. That's only a guess. It takes three bonds, and names five at most.
- A doubtful bond stays in until you untick it. After a change, the old curve stays as a dotted
  line.
- Prices can't settle which of the curve's two longest bonds is wrong. So a warning about one says
  to check the other too, unless that's also doubted. The other keeps its status.

### Values

- "Today" means the settlement date, which stays until you change it. While it's before the
  browser's date, its age shows beside it and by the total. That's judged on opening and at each
  change.
- A payment on the settlement date is worth its amount. A holding needs no quote, and its face value
  is negative if it's short. What it pays after settlement is valued, and rounded once.
- A row isn't counted if it's unfinished, is before settlement or has matured, if there's no curve,
  or if it falls after the last bond with a discount factor over 1000. Its grid says why.
- Any other value after the last bond has a star. So does its total, which counts the stars.

### The trades

- The hedge bonds are those in the curve that are marked under **Hedge**, or all of the curve's if
  none is marked. The page names a marked bond that's outside the curve. With no hedge bond, nothing
  trades.
- A bond's risk is what the payments and holdings gain if its yield rises 1 bp. A hedge bond keeps
  its own. Any other's is shared between the nearest hedge bond on each side, linearly by days to
  maturity, or all goes to the nearest if they're on one side only.
- A trade is the face value whose own 1 bp move cancels what its bond has gathered. It's rounded to
  the nearest lot, and a half goes toward zero. Within a millionth of a unit, or a float's last
  digits, counts as a half. One that rounds to nothing reads "None".
- A rounded trade that's under the smallest trade is skipped unless it's needed. It reads "Too
  small", brings no cash and leaves its bond's risk as it was. The list only counts it, and the CSV
  gives 0.
- While the risk left has a figure and is over the limit, the skipped trade that brings it nearest
  to zero is needed, and a tie goes to the shorter bond. It's made at its usual size. The list marks
  it "Small, but needed", gives the limit, and says that a larger lot lets more be skipped.
- A rise of 1 bp never raises a price, but may hardly move an absurd one. If it doesn't move it at
  all, that bond needs an endless trade to cancel another's risk. The trade reads "over a trillion",
  and the risk left has no figure.
- **Selected payment** offsets that payment alone by the same rules, and ignores holdings. It
  changes only the table and the list, and can't be booked. The slider and the CSV cover everything.
- Booking adds each trade to the first counted holding with its maturity and coupon, or else to a
  new row at the end, as one step of Undo. A holding that comes to 0 stays, and cash isn't recorded.
  If any face value would pass a trillion, nothing is booked, and the page names the bond.
- Straight after a lot or a smallest trade is refused, with or without Enter, **Book** books nothing
  and the refusal stays. A second click books, as does the first once you've clicked elsewhere or
  changed the sheet.
- The totals of risk, cash and risk left add the figures as they're shown. From 1024 pixels wide,
  each is under its column, unless one is too long to fit.
- A table that hides rows says so underneath, and its totals don't scroll. The list hides no trade.

### Typing and pasting

- Enter, Tab, Down, Up, and a click or a tap elsewhere all keep an open entry. Down and Up then move
  one row in its column, and on the top row Up stays.
- An entry that's refused stays open with its reason, which gives a form that works. It's lost once
  another cell of its grid is chosen, or its row changes.
- Whatever you press stays where it is until you let go, even in a partly hidden row. The mouse can
  slip 4 pixels off it before that's a drag. If keeping an entry removes or disables the pressed
  button, the click does nothing.
- An edit keeps the row as it's entered, and touches no other that has an entry. A cleared row is as
  good as new, so it's ticked. Removing a row removes just that one, and sorting drops only blank
  ones. None of these changes another grid or a setting.
- A paste is taken whole or not at all. A refusal gives the line, the text (up to 40 characters),
  the column and the reason for the first bad cell. Empty lines count, and a line break inside a
  cell doesn't. A paste that runs off the right edge is told only that it doesn't fit.
- A price (`99.52` or `99-16+`) or a coupon (`4.25` or `4 1/4`) is rounded to 8 places, and an
  amount (`250k` or `-1.5m`) to 2 once it's multiplied out. Halves go away from zero, and the range
  is judged afterward. Commas are only for thousands, so `0,250m` is refused.
- The lot is a whole number from 1 to 100 million, such as `10,000` or `10k`. The smallest trade is
  one from 0 to 100 million, and needn't be a multiple of the lot.
- Dates run from 1900 to 2199, and one in a grid needs its year. Within that range, a year of two
  digits is from 50 years before settlement to 49 after.
- `3/7/31` is in March or July by the browser's kind of English. In another language, a date in
  figures with its year last is taken only if it can mean just one day, as `15/2/2031` can. A date
  with two meanings is told so. That includes `02.03.2031` in US English, and `29-08-31` where the
  year comes first, as in Japanese.

### The sheet

- Ctrl+Z undoes the last 200 changes.
- A blank sheet keeps the conventions, the lot and the smallest trade. The example has a lot of 1, a
  smallest trade of 0, no marks and no holdings, and so does a saved sheet that doesn't give them.
- A badge counts the example's made-up quotes, ticked or not. One counts until it's given another
  price or its row is removed. That's saved with the row, and no edit makes a quote count.
- If the saved sheet can't be read, the page shows the example and says so. What's saved is left
  alone until your first change replaces it.
- The CSV has the bonds, the payments, the offsets, the lot, the smallest trade and the holdings, in
  that order. A bond's last columns are Status, in the grid's words, and Hedge, and an offset's is
  Risk left. A payment or a holding has a Note, which is "After the last bond" for a starred value,
  the grid's reason for no value, or else empty.

## Limits

- A long bond's error is spread over so many years that it can pass under the kink limit.
- Many bonds with close maturities make the forward rates noisy, so a sound quote can be doubted.
- A point marks decimals in any language, so `250.000` is 250, and `10.000` is a lot of 10.
- Only Undo keeps a sheet that's replaced by a blank one or the example. A reload or a change in
  another tab ends Undo, and the page can't open its CSV.
- A refused settlement date can leave a half-typed one. Typing `04/31/2027` leaves 3 Apr 2027.
- The trades ignore a holding that isn't counted, and the list doesn't say so.
- After a refused entry in a grid, **Book** doesn't wait, and books the trades on show.
- When **Book** is at the foot of the window, a refused lot's reason can be below the window's edge.
  The click then seems to have missed, and a second one books in the lot that was there before.
- The payments grid cuts off figures in the billions.
- Stet's pages are experimental. This one has been tried only in Chromium, and touch only emulated.

## The code

| In site/src | What it has |
|-|-|
| rules/ | The mathematics and the sheet's types. Start at curve.stet, and at portfolio.stet for the trades |
| worksheet.stet | The saved sheet, undo, and what's worked out from the sheet |
| valuation.stet, remarks.stet | The values, stars, notes and statuses that the page and the CSV share |
| plot.stet, figures.stet, report.stet | The chart's geometry, the writing of numbers, and the CSV |
| views/ | The page's parts, with their tests and styles. Start at entry_grid.stet for the grids, and at presses.stet for clicks |
| desk.tests, rules/markets.tests | The page tests' sheets and steps, and the drawn sheets with their model |

The tables and grids are Stet's extra/data_table, and undo, menus, toasts, tooltips and shortcuts
are Stet's too. The grids have their own cell editor, so that keys can start a new row, and their
own status line, so that a refusal can say more. The line about hidden rows is ours, since the
table's footer is for pages. The trades are a plain list so that all of them show, and the chart is
plain SVG since Stet has no part for one. We left out extra/panes because the bond grid has a fixed
width, widgets/dialog because undo takes the place of asking, and widgets/combobox because a mark
belongs to its row.
