import json
import test_tabs { BrowserTab, css, open_tab, wait }
import ../desk {
  book, cell, column, desk_sheet, empty_sheet, enter, listed, long_sheet, marked_sheet, open_page,
  open_sheet, paste_at, rows, saved_sheet, set_lot, set_smallest_trade, sheet_in_lots, small_sheet,
  totals, trades,
}
import ../rules/samples { bond_row, holding_row, payment_row }
import ../rules/sheet { BondRow, Sheet }

with test_tabs

const lot_refusal =
  "The lot wasn't changed. It must be a whole number from 1 to 100 million, such as 10,000 or 1m."

test "trades are in whole lots, and the lot is saved and undone with the sheet" {
  tab = open_sheet(small_sheet())
  set_lot(tab, "100,000")
  expect trades(tab) == ["None", "Sell 600,000", "Sell 900,000"]
  set_lot(tab, "10k")
  expect tab.value("Lot") == "10,000"
  tab.click("Undo")
  expect tab.value("Lot") == "100,000"
  tab.reload()
  expect trades(tab) == ["None", "Sell 600,000", "Sell 900,000"]

  for label in ["Sheet", "Start a blank sheet"] { tab.click(label) }
  expect tab.value("Lot") == "100,000"
  for label in ["Sheet", "Load the example"] { tab.click(label) }
  expect tab.value("Lot") == "1"
}

test "a lot that isn't a whole number from 1 to 100 million isn't taken" {
  tab = open_sheet(small_sheet())
  for text in ["0", "2.5", "100,000,001", ""] {
    set_lot(tab, text)
    expect tab.is_visible(lot_refusal) and tab.value("Lot") == "1" and tab.is_disabled("Undo")
  }

  tab.click("Remove payment 2")
  expect not tab.is_visible(lot_refusal)
}

test "only the marked bonds are traded, for everything or for the selected payment" {
  tab = open_sheet(small_sheet())
  for name in ["0% 15 Jul 2027", "4% 31 Aug 2029"] { tab.click("Hedge with the {name}") }
  expect trades(tab) == ["Sell 877,423", "None", "Sell 910,118"]
  set_lot(tab, "10000")
  tab.reload()
  expect trades(tab) == ["Sell 880,000", "None", "Sell 910,000"]
  tab.click("Selected payment")
  expect trades(tab) == ["Sell 1,530,000", "None", "Sell 90,000"]

  tab.click("Payments and holdings")
  for name in ["0% 15 Jul 2027", "6% 15 Jan 2028", "4% 31 Aug 2029"] {
    tab.click("Hedge with the {name}")
  }

  expect trades(tab) == ["None", "Sell 2,700,000", "None"]
}

const zero_is_untraded = "Marked, but not traded while outside the curve: the 0% 15 Jul 2027."

test "a marked bond outside the curve is named, and if it's the only one nothing is traded" {
  tab = open_sheet(marked_sheet())
  expect tab.texts(css(".untraded")) == []
  tab.click("Use the 0% 15 Jul 2027")
  expect tab.texts(css(".untraded")) == [zero_is_untraded]
  expect trades(tab) == ["None", "Sell 1,080,000"]

  tab.click("Hedge with the 4% 31 Aug 2029")
  expect trades(tab) == ["None", "None"]
  expect tab.texts(css(".untraded"))
    == ["{zero_is_untraded} That leaves no bond to hedge with, so there are no trades."]
}

test "a marked row with no name is known by its place" {
  tab = open_sheet(marked_sheet())
  enter(tab, cell(:bonds, 4, "Maturity"), "2035-01-15")
  tab.click("Hedge with the unfinished bond")
  expect tab.texts(css(".untraded"))
    == ["Marked, but not traded while outside the curve: the unfinished bond in row 4."]
}

test "a mark stays with its row through edits and sorting, and is undone, by mouse or by Enter" {
  var sheet = marked_sheet()
  sheet.bonds.swap(0, 1)
  tab = open_sheet(sheet)
  paste_at(tab, :bonds, 2, "Price", "97\n99")
  paste_at(tab, :bonds, 2, "Price", "98\n99-16+")
  tab.click("Sort by maturity")
  expect trades(tab) == ["Sell 880,000", "None", "Sell 910,000"]

  tab.click(cell(:bonds, 2, "Status"))
  for key in ["right", "enter"] { tab.press(key) }
  expect tab.is_checked("Hedge with the 6% 15 Jan 2028")
  tab.click("Undo")
  expect not tab.is_checked("Hedge with the 6% 15 Jan 2028")
}

test "the trades are listed by themselves, with their count" {
  tab = open_sheet(marked_sheet())
  expect listed(tab)
    == ["2 trades", "Sell 880,000 of the 0% 15 Jul 2027", "Sell 910,000 of the 4% 31 Aug 2029"]
  tab.click("Selected payment")
  tab.click("Hedge with the 4% 31 Aug 2029")
  expect listed(tab) == ["1 trade for the selected payment", "Sell 2,020,000 of the 0% 15 Jul 2027"]
  expect listed(open_sheet(empty_sheet())) == ["No trades"]
}

test "a listed trade in a doubtful bond is marked" {
  tab = open_sheet(desk_sheet())
  enter(tab, cell(:bonds, 3, "Price"), "97.5")
  expect listed(tab).map(trade => trade.ends_with("Doubtful")).find(true) == 3
}

test "every one of 39 trades can be read, on a phone too" {
  tab = open_sheet(long_sheet(39))
  tab.resize(each(390, 1440), 800)
  expect listed(tab)[0] == "39 trades" and listed(tab).size == 40
  expect listed(tab)[39] == "Sell 37,254,902 of the 4% 15 Aug 2046"

  panel = tab.bounding_box(css("#trades"))
  for box in tab.bounding_boxes(css("#trades li")) {
    expect box.y + box.height <= panel.y + panel.height
      and box.x + box.width <= panel.x + panel.width
  }
}

test "booking adds the trades to the holdings, leaves the risk that was shown, and is one Undo" {
  tab = open_sheet(Sheet { ..marked_sheet(), holdings: [holding_row("2029-08-31", "4", "-300k")] })
  expect trades(tab) == ["Sell 880,000", "None", "Sell 610,000"]
  expect tab.texts(css("#summary dd")) == ["−6,604.17", "+1,832.00", "+4,780.22", "+8.05"]
  (before, left) = (rows(tab, :holdings) + listed(tab), column(tab, :offsets, "Risk left"))

  tab.click(book)
  expect rows(tab, :holdings) == [
    "31 Aug 2029 4.000% −910,000.00 −919,367.88",
    "15 Jul 2027 0.000% −880,000.00 −862,400.00",
    "Add a holding",
  ]
  expect tab.texts(css(".held-total")) == ["−1,781,767.88"]
  expect column(tab, :offsets, "If its yield rises 1 bp") == left
    and left == ["+43.91", "−57.34", "+13.53"]
  expect listed(tab) == ["No trades"] and tab.is_disabled(book)

  tab.press("ctrl+z")
  expect rows(tab, :holdings) + listed(tab) == before and tab.is_disabled("Undo")
}

test "a selected payment's trades can't be booked" {
  tab = open_sheet(marked_sheet())
  tab.click("Selected payment")
  expect listed(tab).size == 3 and tab.is_disabled(book)
}

test "half a lot goes toward zero, and isn't traded once the rest is booked" {
  (amount, trade) = each(("150,000", "Sell 100,000"), ("150,001", "Sell 200,000"))
  payments = [payment_row("", "2027-07-15", amount)]
  tab = open_sheet(Sheet { ..small_sheet(), payments, lot: 100_000 })
  expect listed(tab) == ["1 trade", "{trade} of the 0% 15 Jul 2027"]
  tab.click(book)
  expect listed(tab) == ["No trades"]
}

test "if one face value would pass a trillion, no trade is booked, and the page says why" {
  why = "Nothing was booked, since a holding of the 4% 31 Aug 2029 would pass a trillion in"
    + " face value."
  tab = open_sheet(Sheet { ..small_sheet(), payments: [payment_row("", "2031-02-15", "1000b")] })
  tab.click(book)
  expect tab.is_visible(why)
    and rows(tab, :holdings) == ["Add a holding"]
    and tab.is_disabled("Undo")
  enter(tab, cell(:payments, 1, "Amount"), "1b")
  expect not tab.is_visible(why)
}

test "a hedge bond that's so mispriced that it hardly moves asks for more than can be booked" {
  var sheet = marked_sheet()
  sheet.bonds[0] = BondRow { ..bond_row("2027-02-01", "0", "0.5"), is_marked: true }
  sheet.bonds[1].coupon = sheet.bonds[0].coupon
  tab = open_sheet(sheet)
  tab.click(book)
  expect tab.has_text(css("#trades"), "Nothing was booked, since a holding of the 0% 1 Feb 2027")
  expect tab.is_disabled("Undo")
}

test "trades that another tab has just made out of date aren't booked over its work" {
  tab = open_sheet(marked_sheet())
  newer = Sheet { ..marked_sheet(), holdings: [holding_row("2029-08-31", "4", "-300k")] }
  tab.store(:local, "worksheet", json.encode(newer), is_heard: false)
  tab.click(book)
  expect saved_sheet(tab) == newer
  expect trades(tab) == ["Sell 880,000", "None", "Sell 610,000"]
}

test "marking a bond or booking leaves the example's quotes made up" {
  tab = open_tab("/")
  tab.click("Hedge with the 4% 15 Apr 2030")
  tab.click(book)
  expect rows(tab, :holdings).size == 2 and tab.is_visible("12 made-up quotes remain")
}

test "an old sheet skips nothing, and a skipped trade is left out of every figure" {
  saved = json.encode(sheet_in_lots()).replace(`,"smallest_trade":0`, "")
  expect not saved.contains("smallest")
  tab = open_page(saved: saved)
  expect tab.value("Smallest trade") == "0"
  expect trades(tab) == ["Buy 30,000", "Sell 580,000", "Sell 850,000"]

  set_smallest_trade(tab, "50k")
  if each(false, true) { tab.reload() }
  expect tab.value("Smallest trade") == "50,000"
  expect trades(tab) == ["Too small", "Sell 580,000", "Sell 850,000"]
  expect listed(tab) == [
    "2 trades, and 1 skipped as too small",
    "Sell 580,000 of the 6% 15 Jan 2028",
    "Sell 850,000 of the 4% 31 Aug 2029",
  ]
  expect column(tab, :offsets, "Cash from the trade")[0] == "0.00"
  expect column(tab, :offsets, "Risk left") == ["+1.65", "−0.30", "−1.18"]
  expect totals(tab) == ["−265.24", "+1,449,480.22", "+0.17"]
  expect tab.texts(css("#summary dd")) == ["−6,604.17", "0.00", "+6,614.40", "+10.23"]
}

test "a trade that equals the smallest once it's rounded is made, and the setting is undone" {
  tab = open_sheet(sheet_in_lots())
  set_smallest_trade(tab, "30,000")
  expect trades(tab)[0] == "Buy 30,000"
  set_smallest_trade(tab, "30,001")
  expect trades(tab)[0] == "Too small"
  tab.click("Undo")
  expect tab.value("Smallest trade") == "30,000" and listed(tab)[0] == "3 trades"
}

test "a skipped trade isn't booked, and is still there to make" {
  tab = open_sheet(Sheet { ..sheet_in_lots(), smallest_trade: 50_000 })
  tab.click(book)
  expect saved_sheet(tab).holdings
    == [holding_row("2028-01-15", "6", "-580k"), holding_row("2029-08-31", "4", "-850k")]
  expect tab.texts(css(".held-total")) == ["−1,449,480.22"]
  expect trades(tab) == ["Too small", "None", "None"] and tab.is_disabled(book)
  expect listed(tab) == ["No trades, and 1 skipped as too small"]

  set_smallest_trade(tab, "0")
  expect listed(tab) == ["1 trade", "Buy 30,000 of the 0% 15 Jul 2027"]
}

test "a selected payment's small trades are skipped too" {
  tab = open_sheet(Sheet { ..sheet_in_lots(), smallest_trade: 50_000 })
  tab.click("Selected payment")
  expect trades(tab) == ["Too small", "Sell 1,000,000", "None"] and totals(tab)[2] == "+1.44"
  expect listed(tab)[0] == "1 trade for the selected payment, and 1 skipped as too small"
}

test "a trade that rounds to nothing isn't counted as skipped" {
  holdings = [holding_row("2028-01-15", "6", "-500k")]
  tab = open_sheet(Sheet { ..small_sheet(), holdings, lot: 100_000, smallest_trade: 100_000 })
  expect trades(tab) == ["None", "Sell 100,000", "Sell 900,000"] and listed(tab)[0] == "2 trades"

  set_smallest_trade(tab, "200,000")
  expect trades(tab) == ["None", "Too small", "Sell 900,000"]
  expect listed(tab)[0] == "1 trade, and 1 skipped as too small"
  expect column(tab, :offsets, "Risk left") == ["+1.65", "−8.16", "+11.08"]
}

test "the example has two small trades, and a blank sheet keeps the smallest trade" {
  tab = open_tab("/")
  expect tab.value("Settlement") == "2027-03-01"
  set_lot(tab, "100,000")
  set_smallest_trade(tab, "250,000")
  expect listed(tab)[0] == "10 trades, and 2 skipped as too small" and listed(tab).size == 11
  expect rows(tab, :offsets)
      .filter(row => row.contains("Too small"))
      .map(row => row.words().list()[..4].join(" "))
    == ["0% 15 Jun 2027", "4.375% 31 Oct 2028"]
  expect totals(tab) == ["−1,856.04", "+6,374,881.37", "+29.10"]

  for label in ["Sheet", "Start a blank sheet"] { tab.click(label) }
  expect tab.value("Smallest trade") == "250,000"
  for label in ["Sheet", "Load the example"] { tab.click(label) }
  expect tab.value("Smallest trade") == "0"
}

const smallest_trade_refusal = "The smallest trade wasn't changed. It must be a whole number from 0"
  + " to 100 million, such as 0 or 250k."

test "a smallest trade that isn't a whole number from 0 to 100 million isn't taken" {
  tab = open_sheet(sheet_in_lots())
  set_smallest_trade(tab, each("-1", "2.5", "100,000,001", ""))
  expect tab.is_visible(smallest_trade_refusal)
  expect tab.value("Smallest trade") == "0" and tab.is_disabled("Undo")
}

test "straight after a refusal, Book books nothing until it's clicked again" {
  (label, kept, why) =
    each(("Lot", "10,000", lot_refusal), ("Smallest trade", "0", smallest_trade_refusal))
  tab = open_sheet(sheet_in_lots())
  tab.type(label, "100,00")
  if each(false, true) { tab.press("enter") }
  tab.click(book)
  expect tab.is_visible("{why} Nothing was booked.") and tab.value(label) == kept
  expect rows(tab, :holdings) == ["Add a holding"] and tab.is_disabled("Undo")

  tab.click(book)
  expect column(tab, :holdings, "Face value") == ["30,000.00", "−580,000.00", "−850,000.00", ""]
  expect not tab.has_text(css("#trades"), why)
}

test "a refusal holds up Book from the keyboard and by touch too" {
  tab = open_sheet(sheet_in_lots(), has_touch: true)
  is_by_touch = each(false, true)
  tab.type("Smallest trade", "2.5")
  if not is_by_touch { tab.press("tab") }
  for booked in [0, 3] {
    if is_by_touch { tab.tap(book) } else { tab.press("enter") }
    expect saved_sheet(tab).holdings.size == booked
    expect tab.has_text(css("#trades"), smallest_trade_refusal) == (booked == 0)
  }
}

test "a refusal that she has mended, or clicked away from, doesn't hold up Book" {
  tab = open_sheet(sheet_in_lots())
  tab.type("Lot", "100,00")
  if each(false, true) {
    tab.press("enter")
    set_lot(tab, "10k")
  } else {
    tab.click(css("#trades h2"))
  }

  tab.click(book)
  expect saved_sheet(tab).holdings.size == 3
}

test "Book takes a smallest trade that's typed without Enter, even as the list gets shorter" {
  tab = open_sheet(sheet_in_lots(), has_touch: true)
  tab.resize(each(700, 1440), 800)
  tab.type("Smallest trade", "50k")
  tab.hover(css(".method"))
  if each(false, true) {
    tab.tap(book)
  } else {
    tab.point_at(book, 60.0, 10.0)
    tab.pointer_down()
    wait(100ms)
    tab.pointer_up()
  }

  expect column(tab, :holdings, "Face value") == ["−580,000.00", "−850,000.00", ""]
}

const mark = " Small, but needed"

fn needed(tab: BrowserTab) -> List<Text> {
  listed(tab).filter_map(trade => Text(try trade.strip_suffix(mark)))
}

fn limit_note(limit: Str) -> Text {
  "Some small trades are needed to keep the total risk left within {limit}, which is the risk of"
    + " half a lot of every hedge bond. A larger lot lets more be skipped."
}

test "the example makes the small trades that keep its risk left within the limit" {
  tab = open_tab("/")
  set_lot(tab, "100,000")
  set_smallest_trade(tab, "1m")
  expect totals(tab)[2] == "−115.42" and listed(tab)[0] == "8 trades, and 4 skipped as too small"
  expect needed(tab) == ["Buy 800,000 of the 3% 15 Apr 2047"]
  expect tab.is_visible(limit_note("295.21"))

  set_smallest_trade(tab, "250k")
  expect totals(tab)[2] == "+29.10" and needed(tab) == []
  expect not tab.is_visible(limit_note("295.21"))

  set_smallest_trade(tab, "2m")
  expect totals(tab)[2] == "+267.98" and listed(tab)[0] == "7 trades, and 5 skipped as too small"
  expect needed(tab) == [
    "Buy 1,800,000 of the 2.75% 30 Sep 2027",
    "Buy 900,000 of the 3.875% 15 Mar 2028",
    "Buy 1,100,000 of the 4.75% 15 Apr 2057",
  ]

  tab.click(book)
  expect listed(tab) == ["No trades, and 5 skipped as too small"] and totals(tab)[2] == "+267.98"
}

test "a needed trade counts in the table, the totals, the slider and booking" {
  tab = open_sheet(sheet_in_lots())
  set_smallest_trade(tab, "600k")
  expect trades(tab) == ["Too small", "Sell 580,000", "Sell 850,000"]
  expect needed(tab) == ["Sell 580,000 of the 6% 15 Jan 2028"]
  expect tab.is_visible(limit_note("1.96"))
  expect totals(tab) == ["−265.24", "+1,449,480.22", "+0.17"]
  expect tab.texts(css("#summary dd"))[2] == "+6,614.40"

  tab.click(book)
  expect trades(tab) == ["Too small", "None", "None"] and tab.is_disabled(book)
}

test "every small trade may be needed, and in lots of 1 even the least is" {
  tab = open_sheet(Sheet { ..small_sheet(), lot: 100_000, smallest_trade: 1_000_000 })
  expect trades(tab) == ["None", "Sell 600,000", "Sell 900,000"]
  expect listed(tab)[0] == "2 trades" and needed(tab).size == 2 and totals(tab)[2] == "+14.40"

  set_lot(tab, "1")
  set_smallest_trade(tab, "50k")
  expect trades(tab) == ["Buy 34,373", "Sell 583,008", "Sell 854,796"]
  expect needed(tab) == ["Buy 34,373 of the 0% 15 Jul 2027"]
}

test "a selected payment makes the small trades that it needs too" {
  tab = open_sheet(Sheet { ..sheet_in_lots(), smallest_trade: 2_000_000 })
  tab.click("Selected payment")
  expect trades(tab) == ["Too small", "Sell 1,000,000", "None"] and totals(tab)[2] == "+1.44"
  expect needed(tab) == ["Sell 1,000,000 of the 6% 15 Jan 2028"]
  expect tab.is_visible(limit_note("1.96"))
}

test "a bond that matures tomorrow at a price of 2 or 3 has no risk, and doesn't turn the hedge" {
  var sheet = sheet_in_lots()
  price = each("2", "3")
  sheet.bonds[0] = bond_row("2027-01-16", "0", price)
  sheet.bonds[2].is_marked = true
  tab = open_sheet(sheet)
  expect listed(tab) == ["1 trade", "Sell 1,090,000 of the 4% 31 Aug 2029"]
  expect column(tab, :offsets, "If its yield rises 1 bp")[0] == "0.00"
    and column(tab, :bonds, "Status")[0] == "Doubtful"
  if price == "2" {
    expect column(tab, :offsets, "If its yield rises 1 bp") == ["0.00", "−56.67", "−211.42"]
    expect totals(tab)[0] == "−268.09" and totals(tab)[2] == "−0.87"
  }
}
