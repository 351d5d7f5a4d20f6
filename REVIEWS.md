# Reviews

## 9 Jan 2027, at 987a3ef

I drove the built page in Chromium, with a mouse, keys and an emulated touch screen, from 390 to
2560 pixels wide. Apart from the three bugs below, these all came out right:

- 60 random sheets against a separate model, with every convention, and with marks, holdings, lots
  and smallest trades: values, trades, skips, risk left, the slider, booking, repricing, and
  changing the longest bond.
- The smallest trade at its edges, Book after many orders of entry and refusal, booking twice, undo,
  and where the totals sit.
- Odd pastes, dates in five locales, the CSV with odd names, two tabs, full storage, and a saved
  sheet that's cut short.
- 360 bonds, 5,000 payments and 2,000 holdings. No step took 3 seconds.

"The small sheet" is the ticket's. It settles on 15 Jan 2027, with a lot of 10,000. Its bonds are 0%
15 Jul 2027 at 98, 6% 15 Jan 2028 at 101.85 and 4% 31 Aug 2029 at 99-16+. Its payments are 1,030,000
on 15 Jan 2028 and 500,000 on 15 Feb 2031.

### Bugs

**1. On a touch screen, Book can book nothing after a good smallest trade or lot.**

- Input: the small sheet at 1024 × 768 with touch, scrolled to the foot of the page. Tap the
  Smallest trade field, type `50k` over its text, and tap Book without pressing Enter.
- Right: Sell 580,000 and Sell 850,000 are booked, as in the ticket's case 8.
- Seen: the setting is taken and the page slides 30 pixels, but nothing is booked and no message
  says so. A second tap books them. It's the same at 390 × 800 and 768 × 1024, with a lot of `100k`,
  and on the example with `250k`. A mouse works.
- To see it in a test, reach the field by `tab.tap`, since it passes with `tab.type`. It then fails
  with "moved between the press and the release". I had no real touch screen to try.

**2. A refusal is out of sight when Book is near the bottom of the window.**

- Input: the small sheet at 1024 × 768. Scroll down until Book is whole, and up to 40 pixels above
  the window's edge. Type `100,00` as the lot, and click Book.
- Right: nothing is booked, and "the refusal stays in view", as the ticket says.
- Seen: nothing is booked, but the refusal is below the window's edge. The only sign is that the lot
  reads 10,000 again, so the click seems to have missed. A second click books the three trades in
  the old lot. With Book at the very edge, it's hidden at 390, 700 and 1440 pixels wide too.

**3. A very low price on a bond that's about to mature gets a false risk, which can turn the hedge
around.** It takes a badly mistyped quote, which the page does mark as doubtful.

- Input: in the small sheet, retype the first bond as 0% 16 Jan 2027 at 2. Then mark only the 4%.
- Right: that bond's risk is 0.00, since 1 bp hardly moves its price, and the trade is a sale of
  about 1.1 million. At a price of 3, the page does give 0.00 and Sell 1,090,000.
- Seen: its risk is +3,157.29, as if 1 bp took its whole price. The total risk is +2,889.20, against
  −268.01 at a price of 3. The one trade is **Buy** 11,790,000 of the 4%, and the list has no
  warning on it.

### For the owner to decide

I saw each of these. They may be deliberate, and README.md gives most of them, but they could hurt.

- **Should skipping warn of the risk that it leaves?** The small sheet in lots of 1, with a smallest
  trade of 600,000, leaves −55.69 of its −265.24. The total shows that, but the list of trades says
  only "2 skipped as too small". README.md asks whether there should be a limit.
- **Should Book wait after other refusals too?** Type `100,00` as the lot, Tab, `50k`, and click
  Book. The lot's refusal is wiped, and the trades are booked in the old lot. Book also goes ahead,
  on the old amount, straight after a payment's amount is refused.
- **Should `250.000` be refused where a point marks thousands?** In a German browser it's taken as
  an amount of 250, and `10.000` as a lot of 10, though a date with two meanings is refused there.
- **Is a limit of 50 bp enough for long bonds?** Take the example on 9 Jan 2027, with its doubtful
  price mended to 101.97. Adding 1 to the 2037 bond's price moves the payments' value by 39,851, and
  nothing is doubted.
- **Should a sheet that's replaced be kept somewhere?** A blank sheet or the example replaces hers
  without asking. A reload, or any change in another tab, then ends Undo, and the CSV can't be
  opened again. A saved sheet that can't be read is likewise gone at the first change.
- **Should the trades say when a holding isn't counted?** With −580,000 of the 15 Jan 2028 bond held
  and its coupon left blank, the list still says Sell 580,000. If it's the only holding, "Worth
  today" doesn't say that one was left out either.
