import test_tabs { css }
import ../desk {
  cell, column, desk_sheet, downloaded, empty_sheet, enter, listed, long_sheet, marked_sheet,
  open_sheet, rows, set_lot, sheet_in_lots, slider_gains, small_sheet, totals, trades,
}
import ../rules/example { example_sheet }
import ../rules/samples { day, holding_row, payment_row }
import ../rules/sheet { Sheet }

with test_tabs

test "each quote has the payments' sensitivity to it, and the trade that offsets that" {
  tab = open_sheet(desk_sheet())
  expect rows(tab, :offsets) == [
    "0% 15 Jul 2027 +121.63 −0.58 Sell 12,163 +11,919.74 0.00",
    "6% 15 Jan 2028 +10,907.16 −107.28 Sell 1,090,716 +1,110,894.25 0.00",
    "4% 31 Aug 2029 −4,245.82 +104.09 Buy 424,582 −428,952.80 0.00",
    "4.5% 15 Feb 2032 −20,379.27 +925.02 Buy 2,037,927 −2,091,339.52 0.00",
    "3% 15 Feb 2037 +6,305.42 −467.15 Sell 630,542 +559,588.89 0.00",
  ]

  // The largest is a loss, and fills its half of the track.
  expect tab.count(css(".bar.loss")) == 2
  expect tab.attribute(css("#offsets tr[aria-rowindex='5'] .bar.loss"), "style") == "width: 50%;"
  expect tab.attribute(css("#offsets tr[aria-rowindex='3'] .bar"), "style") == "width: 26.8%;"
}

test "the risk, the cash and the risk left are totaled as they're shown" {
  tab = open_sheet(small_sheet())
  expect column(tab, :offsets, "If its yield rises 1 bp") == ["+1.65", "−57.34", "−209.55"]
  expect trades(tab) == ["Buy 34,373", "Sell 583,008", "Sell 854,796"]
  expect totals(tab) == ["−265.24", "+1,423,703.70", "0.00"]

  set_lot(tab, "100,000")
  expect column(tab, :offsets, "Risk left") == ["+1.65", "+1.67", "+11.08"]
  expect totals(tab) == ["−265.24", "+1,520,364.93", "+14.40"]
}

test "a bond that isn't traded has all its risk left, and the hedge bonds have the opposite" {
  tab = open_sheet(marked_sheet())
  expect column(tab, :offsets, "Risk left") == ["+43.91", "−57.34", "+13.53"]
    and totals(tab)[2] == "+0.10"
  tab.click("Use the 0% 15 Jul 2027")
  expect column(tab, :offsets, "Risk left") == ["−55.71", "+55.21"]
  tab.click("Hedge with the 4% 31 Aug 2029")
  expect totals(tab) == ["−265.26", "0.00", "−265.26"]
}

test "the table can follow the payment under the cursor" {
  tab = open_sheet(desk_sheet())
  tab.click("Selected payment")
  expect trades(tab) == ["Buy 30,000", "Sell 1,000,000", "None", "None", "None"]

  tab.click(cell(:payments, 2, "Payment"))
  expect tab.is_visible("For −2,500,000.00 on 30 Jun 2031")
  expect column(tab, :offsets, "If its price rises 1")
    == ["+455.33", "+979.46", "−4,095.96", "−17,896.50", "0.00"]

  tab.click(cell(:payments, 4, "Payment"))
  expect tab.is_visible("In the payments grid, choose a payment that has a value.")
}

test "a selected payment changes the table and the list, and not the slider or the CSV" {
  tab = open_sheet(Sheet { ..sheet_in_lots(), holdings: [holding_row("2029-08-31", "4", "-300k")] })
  tab.click(cell(:payments, 2, "Payment"))
  tab.click("Selected payment")
  expect listed(tab)[1..]
    == ["Buy 420,000 of the 6% 15 Jan 2028", "Sell 850,000 of the 4% 31 Aug 2029"]
  expect totals(tab) == ["−168.32", "+430,980.22", "−1.27"]
  expect slider_gains(tab) == ["−6,604.17", "+1,832.00", "+4,746.42", "−25.75"]
  expect downloaded(tab, "Bond").map(line => Text(line.split(',').list()[3]))
    == ["30000", "-580000", "-550000"]
}

test "what's held of a quoted bond comes off that bond's trade, except for a selected payment" {
  tab = open_sheet(Sheet { ..small_sheet(), holdings: [holding_row("2028-01-15", "6", "-500k")] })
  expect trades(tab) == ["Buy 34,373", "Sell 83,008", "Sell 854,796"]
  tab.click("Selected payment")
  expect trades(tab) == ["Buy 30,000", "Sell 1,000,000", "None"]
}

test "a holding with no quote is offset by the bonds around it, with no payments too" {
  holdings = [holding_row("2028-08-31", "5", "1m")]
  tab = open_sheet(Sheet { ..small_sheet(), payments: [], holdings })
  expect trades(tab) == ["Buy 1,395", "Sell 608,229", "Sell 396,773"]
  expect slider_gains(tab)[0] == "0.00"
}

test "a trade in a doubtful bond is marked" {
  tab = open_sheet(desk_sheet())
  enter(tab, cell(:bonds, 3, "Price"), "97.5")
  expect column(tab, :offsets, "Bond").filter(name => name.ends_with("Doubtful"))
    == ["4% 31 Aug 2029 Doubtful"]
}

test "with no payments, there's nothing to offset" {
  expect open_sheet(empty_sheet()).is_visible(
    "Once a payment or a holding has a value, its sensitivity to each quote shows here."
  )
}

test "no number is cut off in a narrow window" {
  tab = open_sheet(desk_sheet())
  tab.resize(each(1024, 1216), 768)
  expect not tab.overflows_horizontally(css("#offsets .scroller"))
}

test "on a wide screen, each total is under its own column" {
  set_time_limit(120s)
  example = Sheet { ..example_sheet(day("2027-03-01")), lot: 100_000, smallest_trade: 250_000 }
  tab = open_sheet(each(example, long_sheet(39)))
  for width in [1024, 1215, 1216, 1440, 1920] {
    tab.resize(width, 900)
    for total, label in ["If its yield rises 1 bp", "Cash from the trade", "Risk left"] {
      heading = tab.bounding_box(css("#offsets th", text: label))
      figure = tab.bounding_boxes(css("#offsets .totals dd"))[total]
      expect 0.0 <= heading.x + heading.width - figure.x - figure.width <= 16.0
    }
  }
}

test "the largest totals show whole, and apart" {
  payments = List.filled(40, payment_row("", "2040-01-01", "1000b"))
  tab = open_sheet(Sheet { ..marked_sheet(), payments, lot: 100_000_000 })
  tab.click("Hedge with the 4% 31 Aug 2029")
  tab.click("Use the 0% 15 Jul 2027")
  tab.resize(1024, 900)
  expect totals(tab)[2].size > 18
  for place in 1..=3 {
    expect not tab.overflows_horizontally(css("#offsets .totals > div:nth-child({place})"))
  }

  expect not tab.overflows_horizontally(css("#offsets .totals"))
}
