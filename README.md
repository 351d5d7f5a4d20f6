# Interest Curve Worksheet

A web page that builds an interest curve from government bond prices, one maturity at a time, and
shows which quote drives the value of any future payment. It has no server, and keeps the sheet in
the browser. It's written in Stet, whose pages are experimental, and has been tried only in Chromium.

    stet run --watch    # serves it at http://127.0.0.1:8080
    stet test           # the page tests need Chromium
    stet prove
    stet release        # writes the site to site/dist

## Using it

It opens on made-up quotes, one of them mistyped. **Sheet** starts a blank one or downloads a CSV,
and Ctrl+Z undoes the last 200 changes, until the page is reloaded.

1. **Type or paste bonds:** maturity, coupon (`4.25` or `4 1/4`) and clean price (`99.52` or
   `99-16+`). Each row gets its discount factor and forward rate, and its arithmetic shows below.
2. **Look for kinks.** A doubtful quote is named, with the price that the others suggest. Retype it
   or leave it out, and the old curve stays behind as a dotted line.
3. **Point at the chart, or enter a date,** to see what 100 paid then is worth, and which quotes
   decide that.
4. **Enter the desk's payments** (`250k`, `-1.5m`) **and the bonds that it holds,** for their value
   and their sensitivity to each quote.
5. **Mark the bonds to hedge with, and set the lot and the smallest trade,** for the trades and the
   risk that they leave. A slider tries the trades out, and **Book** adds them to the holdings.

## Entries and clicks

- Enter, Tab, Down, Up, and a click or a tap elsewhere all keep an open entry. Down and Up then move
  one row in the same column, and on the top row Up stays.
- After any of those keys, or a click outside its grid, an entry that's refused stays open with its
  reason. Once another cell is chosen, or its row changes, the grid says that it wasn't kept.
- Whatever is pressed stays where it is until the release, even in a row that's partly hidden. The
  mouse can slip 4 pixels off it before that's a drag. If keeping the entry removes or disables a
  button, as mending a quote removes its warning, the click does nothing.

This must hold:

- A click or a tap acts on what was under the pointer when she pressed. What she types is kept in
  that cell, or the page says that it wasn't.

## The hedge

- A holding is a maturity, a coupon and a face value, which is negative if it's short. It needs no
  quote. What it pays after settlement is valued on the curve and rounded once, with a star if it
  matures after the last bond. One that's unfinished or has matured says so and isn't counted, and
  nor is one that's too far past the curve for a payment to be.
- The hedge bonds are the marked bonds that are in the curve, or all of the curve's if none is
  marked. The page names a marked bond that's outside the curve. With no hedge bond, nothing trades.
- A bond's risk is what the payments and holdings gain if its yield rises 1 bp. A hedge bond keeps
  its own. Any other's is shared between the nearest hedge bond on each side, linearly by days to
  maturity, or all goes to the nearest if they're on one side only.
- A trade is the face value whose own 1 bp move cancels what its bond has gathered, rounded to the
  nearest lot, with a half going toward zero. Within a millionth of a unit, or the last digits of a
  float, counts as a half, so that rounding noise doesn't decide it.
- The lot is a whole number from 1 to 100 million, and can be typed as `10,000` or `10k`. A blank
  sheet keeps it, as it does the conventions. Old sheets and the example have a lot of 1, no marks
  and no holdings.
- The smallest trade is a face value from 0 to 100 million, which is typed, refused and kept as the
  lot is. It needn't be a multiple of the lot. Old sheets and the example have 0.
- A purchase or sale that's under the smallest trade, once it's rounded to lots, is skipped unless
  it's needed. It reads "Too small", brings no cash and leaves its bond's risk as it was. The list
  of trades leaves it out and counts it, and the CSV gives 0. One that rounds to nothing reads
  "None".
- The limit on the total risk left is the risk of half a lot of every hedge bond. If skipping every
  small trade stays within it, or the risk left has no figure, none is needed. Otherwise the skipped
  trade that brings the total nearest to zero is made, and so on until it's within the limit. A tie
  goes to the shorter bond. All this is judged before rounding to cents.
- A needed trade has its usual size, and counts as a trade everywhere. The list marks it "Small, but
  needed", gives the limit, and says that a larger lot lets more be skipped. In lots of 1, hardly
  any can be.
- The totals of risk, cash and risk left add the figures as they're shown. In a window of 1024
  pixels or more, each is under its own column, unless one is too long to fit there.
- **Selected payment** uses the same hedge bonds, lot, smallest trade and limit, and ignores
  holdings. It changes the table and the list of trades. The slider and the CSV always cover all the
  payments and holdings.
- Booking adds each trade to the first counted holding with its maturity and coupon, or else to a
  new row at the end, as one step of Undo. A holding that comes to 0 stays. Cash isn't recorded. If
  any face value would pass a trillion, nothing is booked, and the page names the bond.
- Straight after a lot or a smallest trade is refused, with or without Enter, **Book** books nothing
  and the refusal stays. A second click books the trades on show, as does the first once she has
  clicked elsewhere or changed the sheet.
- A bond that's so mispriced that 1 bp hardly moves it needs an absurd trade to cancel another's
  risk. If it doesn't move at all, the trade reads "over a trillion", and the risk left has no
  figure. That's the one exception to the first rule below.
- The CSV's new columns, Hedge and Risk left, come after the old ones, and the lot, the smallest
  trade and the holdings after the old blocks.
- A table that hides rows says so underneath, and totals are outside the part that scrolls. The list
  of trades never hides any.

These must hold:

- While there's a hedge bond, the total risk left, skipped trades included, is no more than the risk
  of half a lot of every hedge bond, apart from rounding to cents.
- A trade that reaches the smallest size is just what it would be without the setting. With a
  smallest trade of 0, nothing is skipped.
- The table, the list, the slider, the CSV and booking agree on which trades are made.
- Booking leaves nothing more to trade, and each bond's risk is then what was shown as left.
- Holdings, marks, the lot and the smallest trade never move the curve or a payment's value.

## Limits

- A long bond's error can pass under the kink limit. One point is spread over so many years that
  nothing may be doubted.
- A point always marks decimals, in any language. So `250.000` is 250, and `10.000` is a lot of 10.
- A sheet that's replaced, by a blank one or the example, is kept only by Undo. A reload or a change
  in another tab ends that, and the CSV can't be opened again.
- A refused settlement date can leave a half-typed one. Typing `04/31/2027` leaves 3 Apr 2027.
- The trades ignore a holding that isn't counted, and the list of trades doesn't say so.
- **Book** waits only straight after a refused lot or smallest trade. After a refused entry in a
  grid, it books the trades on show.

## Choices where the brief is silent

- The forward rate is flat between maturities, and carries on after the last, where values get a
  star. Rates are continuously compounded, Actual/365. Interest accrues Actual/Actual.
- A total that includes starred values has a star too, and says how many. In the CSV, a bond has a
  Status, in the grid's words. A payment or a holding has a Note, which is "After the last bond"
  for a starred value, the grid's reason if there's no value, and otherwise empty.
- All the bonds pay once, twice or four times a year. There are no holidays, ex-dividend periods or
  odd first coupons. A coupon on the settlement date goes to the seller.
- A 30 April bond pays on 30 October. **Conventions** has the US Treasury's rule, which makes it the
  31st.
- A ticked bond is included unless it's unfinished or has matured, no rate gives its price, or a row
  above has taken its maturity. Its status says which. A doubtful bond stays in until it's unticked.
- A kink is a forward rate that lies more than 50 bp (or a limit that you choose) outside the range
  of its neighbors. The quote that's blamed is the one without which the curve is smoothest. That's
  a good guess and no more. It takes three bonds, and names five at most.
- The prices can't settle which of the two longest bonds in the curve is wrong. So a warning about
  one also names the other, unless that's doubted too, and says to check both. The other keeps its
  status.
- A payment on the settlement date is worth its amount, and an earlier one isn't counted.
- "Today" in a value means the settlement date, which stays as it was saved until it's changed.
  While it's before the browser's date, the page says how many days ago it was, beside the date and
  by the total. That's judged on opening and at each change.
- A badge says how many of the example's made-up quotes remain. One counts, ticked or not, until its
  price is changed or its row is removed. Retyping the same price isn't a change. That it's made up
  is saved with the row, so a sheet from before that was saved has no badge.
- If the saved sheet can't be read, the page shows the example and says so. What's saved is left as
  it is until the first change, which replaces it.
- Dates run from 1900 to 2199, and one in a grid needs its year. Within that range, a year of two
  digits is from fifty years before settlement to 49 after, so that `2/15/56` is in 2056.
- `3/7/31` is in March or July by the browser's kind of English. In another language the page never
  guesses: a date in figures with its year last is taken if it can mean only one day, as `15/2/2031`
  and `2/15/2031` can, and is refused if it can mean two. Where the language puts the year first, as
  Japanese and Swedish do, `29-08-31` can mean two as well.
- A date that's refused for having two meanings is told so. In US English, `02.03.2031` is one.
- A paste is taken whole or not at all. A refusal gives the line, the text (up to 40 characters),
  the column and the reason for the first cell that can't be read. Lines count from the top of the
  paste, empty ones too, and a line break inside a spreadsheet's cell doesn't begin one. A paste
  that runs off the grid's right edge is told only that it doesn't fit.
- A price or a coupon is rounded to 8 places, and an amount to 2 after any `k` or `m`, with halves
  away from zero. Its range is judged after that.
- Commas in an amount are only for its thousands, so `0,250m` is refused.
- In every grid, the reason that an entry is refused gives a form that works, such as `2031-02-15`
  for a date.

## The rules that it keeps

The proofs are about the code in site/src/rules, with its floating-point arithmetic as it runs.
They cover the calls that return. Making a bond and fitting one are proved to end without a panic,
and building the curve is proved to end. For the rest that's only tested. No proof reaches the page,
or the reading of typed text: they start from the values in a row.

**The finished curve reprices every included bond.** It's proved that for every row that's in the
curve, its payments at the curve's discount factors, less accrued interest, give back the typed
price to within 0.000000001. The page shows four places. The solver isn't proved: its answer is
checked on every call, and the proof is that longer bonds then can't disturb it.

**A bond is what its row says.** It's proved that each coupon is the typed one over the number of
payments a year, that 100 comes with the last, and that interest accrues by actual days over the
days in the period, all by the sheet's settlement date and conventions. Accrued interest is never
negative, is zero on a coupon date, and doesn't exceed the next payment by more than rounding.

**A good bond isn't left out.** It's proved that a ticked row that's filled in and still to mature
is in the curve, unless a row above it is there with the same maturity, or the solver finds no rate
that gives its price. Its status says which. That the solver finds a rate whenever there is one is
only tested.

**Changing a long bond never moves the curve before the preceding maturity.** Take any bond in the
curve, and add, remove or change a row that matures after it (both before and after the change),
wherever that row is in the grid. It's proved that every discount factor, zero rate and forward rate
up to that bond's maturity stays the same to the last bit. That sorting the rows moves nothing is
only tested.

**Coupon dates are counted back from maturity and never drift.** It's proved that each date is a
whole number of periods before maturity, on the maturity's day of the month, or on the last day of a
month that's too short or under the month-end rule. None after settlement is skipped, and a bond's
payments fall on just those dates.

**Holdings, marks, the lot and the smallest trade never move the curve or a payment's value.** It's
proved that two sheets that differ only in those have the same curve, and the same worth for every
payment, to the last bit.

**No risk or trade is proved to be the right size.** The next three rules are proved only in part.
Working out each bond's risk, counting what's already held and sizing the trades are only tested. So
is that the table, the list, the slider, the CSV and booking agree on the trades.

**Only small trades are skipped.** It's proved that a purchase or sale under the smallest trade is
either skipped, leaving its bond's risk as it was, or made at its usual size and marked as needed.
None is made if skipping them all stays within the limit. Every other bond has exactly the trade,
risk and risk left that it would have with a smallest trade of 0. Which small trades are made, and
that they stop once the limit is met, is only tested.

**Booking leaves nothing more to trade.** That's only tested for a whole sheet. Two steps are
proved, each for one bond:

- If the desk still wants the same face value, then once it holds the trade, the next trade is none.
- A trade is added to the first holding with its maturity, its coupon and a face value, or else to a
  new row. No other holding changes. It's refused just when the face value would pass a trillion.

**The risk left is within half a lot of every hedge bond.** While any trade is skipped, that's
checked on every call, and it's proved that a total with a figure isn't over the limit. With every
trade made it's only tested, and so is working out the risk of a lot. One step is proved: rounding
gives the nearest whole number of lots, and half a lot goes toward zero.

**Also proved:**

- An edit keeps the row as it's entered, and touches no other row that has an entry. A row that's
  cleared is as good as new, so it's ticked. Removing a row removes just that one, and sorting drops
  only those with no entry. None of these changes another grid or a setting.
- A quote stops being made up just when an edit changes its price, and no edit makes one up.
  Sorting keeps their count.
- A year of two digits is put in the century that's described above. Finding it in the text is only
  tested.
- Two numbers and a year are given just the dates that they name in either order. Finding them in
  the text, and refusing it if there are two, are only tested.
- Once there's a curve, each payment with an amount and a date from settlement to the last maturity
  is counted once, at that amount and date. So is a later one, unless its discount factor is over
  1000. None is counted before settlement, or without a curve.
- Once there's a curve, each holding that's filled in and still to mature is counted once, with the
  same limit on its discount factor. Its bond pays what its row says, by the sheet's conventions.
  Scaling that to its face value is only tested.
- Once any bond is marked, one that isn't is never traded. The search for the hedge bonds that share
  a bond's risk finds the nearest on each side. Their shares are only tested.
- Payments have no sensitivity to a bond if they all fall by the maturity before it.

**Only tested:** the curve's shape between and after maturities, and that its rates agree with its
discount factors. So are yields, kinks, the rounding and adding up of values and totals, the size of
each sensitivity, reading and rounding what's typed, saving, undo, the CSV, and all that the page
draws, with its stars, badges and warnings.

- Drawn sheets (rules/markets.tests) have up to twelve bonds, every convention, and settlement dates
  from 1900 to 2198. A plain model, which shares no arithmetic with the code, says what they pay.
- *Fair* sheets are priced off a known curve, with bonds of up to a century. Every bond has to be
  used, and that curve has to come back. Sensitivities are compared with moving each price and
  building the curve again, and the model values the payments together with their offsets.
- *Wild* sheets have any price, coupon and later maturity that can be typed. A bond may be told that
  no rate fits only if the shorter bonds already value its coupons at its whole price.
- Both kinds are given drawn holdings, marks and lots, and are checked for the risk left and for
  booking. In fair sheets, each trade is compared with a model that shares the risk another way.
  Both are also given a smallest trade, and are checked for those again and for what's skipped. In
  fair sheets, a model says which small trades are needed.
- At any price that can be typed, a rise of 1 bp is checked never to raise it. Unless the yield is
  negative, it's checked to take no more than about 1 bp for each year left.
- Clicks and taps are tried with entries open, in windows that can and can't scroll, and clicks at
  the edges of scrolled grids too. Touch is only emulated, and hasn't been tried on a real screen.
- Page tests read back the grids, the chart and the totals, against figures that were worked out by
  a separate program. Generated pastes into all three grids test that a refusal names the first bad cell,
  changes nothing and leaves nothing to undo. The CSV is compared with the grids for every status
  and every kind of payment.

## The code

| In site/src | |
|-|-|
| rules/ | The mathematics and the sheet's types, with no state or views. Start at curve.stet, and at offsets.stet for the hedge |
| worksheet.stet | The saved sheet, undo, and what's worked out from it |
| views/ | The page's parts, each with its tests and styles |
| plot.stet, figures.stet, report.stet | The chart's geometry, the writing of numbers, and the CSV |
| remarks.stet | The words about a row that the grids and the CSV share |

The tables are extra/data_table and its grid, and undo, menus, toasts, tooltips and shortcuts are
Stet's too. The grid has a cell editor of our own, so that Tab and Enter can start a new row and
Down and Up can end an entry, and a status line of our own, so that a refusal can say more. What's
pressed is held still by views/presses.stet. Each date is handed to the grid to read with its year
in full and, unless the browser is in English, its day and month settled. The line that says a table
has more rows is ours, since the table's own footer is for pages. The trades are a plain list, so
that all of them show. Stet has no part for charts, so that's plain SVG. extra/panes was left out,
since the bond grid has a fixed width and the chart takes the rest, and widgets/dialog, since undo
takes the place of asking. Hedge bonds are ticked in the grid and not in widgets/combobox, since a
mark belongs to its row.
