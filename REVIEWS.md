# Reviews

## 9 Jan 2027, at 987a3ef

I drove the built page in Chromium, with a mouse, keys and an emulated touch screen, from 390 to
2560 pixels wide. Apart from the three bugs below, these all came out right:

- 60 random sheets against a separate model, with every convention, and with marks, holdings, lots
  and smallest trades: values, trades, skips, risk left, the slider, booking, repricing, and
  changing the longest bond.
- The smallest trade at its edges, Book after many orders of entry and refusal, booking twice, undo,
  and where the totals sit.
- Odd pastes, dates in five locales, the CSV with odd names, two tabs, full storage, and a saved
  sheet that's cut short.
- 360 bonds, 5,000 payments and 2,000 holdings. No step took 3 seconds.

"The small sheet" is the ticket's. It settles on 15 Jan 2027, with a lot of 10,000. Its bonds are 0%
15 Jul 2027 at 98, 6% 15 Jan 2028 at 101.85 and 4% 31 Aug 2029 at 99-16+. Its payments are 1,030,000
on 15 Jan 2028 and 500,000 on 15 Feb 2031.

### Bugs

**1. On a touch screen, Book can book nothing after a good smallest trade or lot.**

- Input: the small sheet at 1024 × 768 with touch, scrolled to the foot of the page. Tap the
  Smallest trade field, type `50k` over its text, and tap Book without pressing Enter.
- Right: Sell 580,000 and Sell 850,000 are booked, as in the ticket's case 8.
- Seen: the setting is taken and the page slides 30 pixels, but nothing is booked and no message
  says so. A second tap books them. It's the same at 390 × 800 and 768 × 1024, with a lot of `100k`,
  and on the example with `250k`. A mouse works.
- To see it in a test, reach the field by `tab.tap`, since it passes with `tab.type`. It then fails
  with "moved between the press and the release". I had no real touch screen to try.

**2. A refusal is out of sight when Book is near the bottom of the window.**

- Input: the small sheet at 1024 × 768. Scroll down until Book is whole, and up to 40 pixels above
  the window's edge. Type `100,00` as the lot, and click Book.
- Right: nothing is booked, and "the refusal stays in view", as the ticket says.
- Seen: nothing is booked, but the refusal is below the window's edge. The only sign is that the lot
  reads 10,000 again, so the click seems to have missed. A second click books the three trades in
  the old lot. With Book at the very edge, it's hidden at 390, 700 and 1440 pixels wide too.

**3. A very low price on a bond that's about to mature gets a false risk, which can turn the hedge
around.** It takes a badly mistyped quote, which the page does mark as doubtful.

- Input: in the small sheet, retype the first bond as 0% 16 Jan 2027 at 2. Then mark only the 4%.
- Right: that bond's risk is 0.00, since 1 bp hardly moves its price, and the trade is a sale of
  about 1.1 million. At a price of 3, the page does give 0.00 and Sell 1,090,000.
- Seen: its risk is +3,157.29, as if 1 bp took its whole price. The total risk is +2,889.20, against
  −268.01 at a price of 3. The one trade is **Buy** 11,790,000 of the 4%, and the list has no
  warning on it.

### For the owner to decide

I saw each of these. They may be deliberate, and README.md gives most of them, but they could hurt.

- **Should skipping warn of the risk that it leaves?** The small sheet in lots of 1, with a smallest
  trade of 600,000, leaves −55.69 of its −265.24. The total shows that, but the list of trades says
  only "2 skipped as too small". README.md asks whether there should be a limit.
- **Should Book wait after other refusals too?** Type `100,00` as the lot, Tab, `50k`, and click
  Book. The lot's refusal is wiped, and the trades are booked in the old lot. Book also goes ahead,
  on the old amount, straight after a payment's amount is refused.
- **Should `250.000` be refused where a point marks thousands?** In a German browser it's taken as
  an amount of 250, and `10.000` as a lot of 10, though a date with two meanings is refused there.
- **Is a limit of 50 bp enough for long bonds?** Take the example on 9 Jan 2027, with its doubtful
  price mended to 101.97. Adding 1 to the 2037 bond's price moves the payments' value by 39,851, and
  nothing is doubted.
- **Should a sheet that's replaced be kept somewhere?** A blank sheet or the example replaces hers
  without asking. A reload, or any change in another tab, then ends Undo, and the CSV can't be
  opened again. A saved sheet that can't be read is likewise gone at the first change.
- **Should the trades say when a holding isn't counted?** With −580,000 of the 15 Jan 2028 bond held
  and its coupon left blank, the list still says Sell 580,000. If it's the only holding, "Worth
  today" doesn't say that one was left out either.

## 9 Jan 2027, a second look, at dd29b34

The code is as it was, so the bugs and questions above still stand. I looked where that review
didn't, mostly at getting entries into the grids. I drove the built page in Chromium, with a mouse,
keys and an emulated touch screen. Apart from the five bugs below, these all came out right:

- 30 random sheets against a separate model, with rates from −0.6% to 15%: each step of the working,
  yields, the value on any date, its three drivers, and "Driven by".
- About 140 single slips in the example's prices and coupons. Each warning named the bond at fault,
  unless it was already marked "No rate fits". Some small slips go unnoticed, as README.md says.
- 12 runs of 30 random edits, pastes, deletions, sorts and bookings. Undoing all, redoing all and
  reloading each gave the right page.
- Copying a block and pasting it back in three locales, over 120 odd dates and numbers, fast typing,
  scrolling with an entry open, and Ctrl+Z after most kinds of change.

"The small sheet" is as above, and "the example" is as it opens on 9 Jan 2027.

### Bugs

**4. On a touch screen, tapping another row throws away what was just typed.**

- Input: the small sheet, with touch. Tap the first price and change it to `98.1`. Tap the second
  and change it to `101.9`. Tap the third, change it to `99.6`, and press Enter.
- Right: 98.1, 101.9 and 99.6. A mouse keeps an entry when another cell is clicked, and so does a
  tap in the same row or outside the grid.
- Seen: 98, 101.85 and 99.6. No message says that two entries were lost, and Undo and Redo can't get
  them back. It's the same in all three grids, and when the tap is on another row's Hedge box or
  Remove button. A new bond loses its price when she taps the row below to add the next.
- I saw it at 390, 1024 and 1366 pixels wide, and in a page test with `tab.tap`. I had no real touch
  screen to try.

**5. In a grid that's scrolled, a click on the top row edits a row above it.**

- Input: 40 payments, P1 to P40, at 1440 × 900. Scroll the grid 100 pixels with the wheel, so that
  P4 is at the top, with its text whole and its top edge under the heading. Click the middle of P4's
  amount, holding the button for 50 to 200 ms and not moving the mouse. Type `7m` and Enter.
- Right: P4 is 7,000,000, and no other payment changes.
- Seen: the grid scrolls, P3 and P4 are selected, and **P3** becomes 7,000,000. In some runs the
  selection ran up to P1, and then typing replaced P1's amount, or Delete cleared all four. A price
  among 30 bonds goes to the wrong bond in the same way. A click with no hold can hide it.

**6. With an entry still open, a click in a lower grid can edit the wrong row.**

- Input: the example at 1440 × 900. Type `101.97` over the doubtful price, without Enter. Scroll the
  page down 400 pixels, click the amount of Swap unwind, and type `7m` and Enter.
- Right: Swap unwind is 7,000,000, and the total is 6,502,646.67, as it is with Enter first.
- Seen: the page slides 37 pixels during the click, and two cells are selected. **Note buyback**
  goes from −3,000,000 to 7,000,000, and the total is 13,763,442.67. It's the same at 1366 × 768
  scrolled 600, and at 1920 × 1080 scrolled 200, but not at 1440 × 900 scrolled 700.
- Also: type a new payment's name without Enter, and click the second of three holdings' face
  values. What's typed next replaces the first holding's.

**7. Book can book nothing after a good entry in a grid.** This is like bug 1, but with a mouse.

- Input: the small sheet at 1440 × 900. Type a holding of `2038-01-15`, `6` and `-580k`, and click
  Book without pressing Enter.
- Right: the three trades are booked, as they are with Enter first. If the holding matures on
  `2028-01-15`, the first click does book.
- Seen: the holding is taken and Book slides 27 pixels, but nothing is booked and no message says
  so.

**8. The payments grid cuts off large figures, though amounts go up to a trillion.**

- Input: the small sheet, with Loan's amount as `-25bn`, at 1440 or 2560 pixels wide.
- Right: −25,000,000,000.00, worth −24,007,281,553.40, as the cells hold.
- Seen: "−25,000,000,00…" and "−24,007,281,55…". There's no tooltip, and the column can't be
  widened. The cents go from −1bn, and from +10bn.

### For the owner to decide

- **Should the Down key keep an entry and move on, as in a spreadsheet?** It stays in the cell. So
  `500`, Down, `250` and Enter makes one payment of 500,250, and `99.5`, Down, `100` and Enter makes
  one price of 99.51, with no message.
- **Should a refused settlement date leave the old one?** From 15 Jan 2027, typing `04/31/2027` is
  called invalid, but the sheet is saved and valued at 3 Apr 2027. `03/01/28` is told to give the
  year in full, and leaves 1 Mar 2027. Likewise, "100 paid on 06/31/2031" shows 98.4605, which is
  the value for 3 Jun 2027. A good date can take four Undos, through dates that she never meant.
