// Trades under the smallest, which are skipped unless they're needed.
import json
import test_tabs { BrowserTab, css, open_tab }
import ../desk {
  book, column, listed, open_page, open_sheet, rows, saved_sheet, set_lot, set_smallest_trade,
  sheet_in_lots, slider_gains, small_sheet, totals, trades,
}
import ../rules/samples { holding_row }
import ../rules/sheet { Sheet }

with test_tabs

test "an old sheet skips nothing, and a skipped trade is left out of every figure" {
  saved = json.encode(sheet_in_lots()).replace(`,"smallest_trade":0`, "")
  expect not saved.contains("smallest")
  tab = open_page(saved: saved)
  expect tab.value("Smallest trade") == "0"
  expect trades(tab) == ["Buy 30,000", "Sell 580,000", "Sell 850,000"]

  set_smallest_trade(tab, "50k")
  if each(false, true) { tab.reload() }
  expect tab.value("Smallest trade") == "50,000"
  expect trades(tab) == ["Too small", "Sell 580,000", "Sell 850,000"]
  expect listed(tab) == [
    "2 trades, and 1 skipped as too small",
    "Sell 580,000 of the 6% 15 Jan 2028",
    "Sell 850,000 of the 4% 31 Aug 2029",
  ]
  expect column(tab, :offsets, "Cash from the trade")[0] == "0.00"
  expect column(tab, :offsets, "Risk left") == ["+1.65", "−0.30", "−1.18"]
  expect totals(tab) == ["−265.24", "+1,449,480.22", "+0.17"]
  expect slider_gains(tab) == ["−6,604.17", "0.00", "+6,614.40", "+10.23"]
}

test "a trade that equals the smallest once it's rounded is made, and the setting is undone" {
  tab = open_sheet(sheet_in_lots())
  set_smallest_trade(tab, "30,000")
  expect trades(tab)[0] == "Buy 30,000"
  set_smallest_trade(tab, "30,001")
  expect trades(tab)[0] == "Too small"
  tab.click("Undo")
  expect tab.value("Smallest trade") == "30,000" and listed(tab)[0] == "3 trades"
}

test "a skipped trade isn't booked, and is still there to make" {
  tab = open_sheet(Sheet { ..sheet_in_lots(), smallest_trade: 50_000 })
  tab.click(book)
  expect saved_sheet(tab).holdings
    == [holding_row("2028-01-15", "6", "-580k"), holding_row("2029-08-31", "4", "-850k")]
  expect tab.texts(css(".held-total")) == ["−1,449,480.22"]
  expect trades(tab) == ["Too small", "None", "None"] and tab.is_disabled(book)
  expect listed(tab) == ["No trades, and 1 skipped as too small"]

  set_smallest_trade(tab, "0")
  expect listed(tab) == ["1 trade", "Buy 30,000 of the 0% 15 Jul 2027"]
}

test "a selected payment's small trades are skipped too" {
  tab = open_sheet(Sheet { ..sheet_in_lots(), smallest_trade: 50_000 })
  tab.click("Selected payment")
  expect trades(tab) == ["Too small", "Sell 1,000,000", "None"] and totals(tab)[2] == "+1.44"
  expect listed(tab)[0] == "1 trade for the selected payment, and 1 skipped as too small"
}

test "a trade that rounds to nothing isn't counted as skipped" {
  holdings = [holding_row("2028-01-15", "6", "-500k")]
  tab = open_sheet(Sheet { ..small_sheet(), holdings, lot: 100_000, smallest_trade: 100_000 })
  expect trades(tab) == ["None", "Sell 100,000", "Sell 900,000"] and listed(tab)[0] == "2 trades"

  set_smallest_trade(tab, "200,000")
  expect trades(tab) == ["None", "Too small", "Sell 900,000"]
  expect listed(tab)[0] == "1 trade, and 1 skipped as too small"
  expect column(tab, :offsets, "Risk left") == ["+1.65", "−8.16", "+11.08"]
}

test "the example has two small trades, and a blank sheet keeps the smallest trade" {
  tab = open_tab("/")
  expect tab.value("Settlement") == "2027-03-01"
  set_lot(tab, "100,000")
  set_smallest_trade(tab, "250,000")
  expect listed(tab)[0] == "10 trades, and 2 skipped as too small" and listed(tab).size == 11
  expect rows(tab, :offsets)
      .filter(row => row.contains("Too small"))
      .map(row => row.words().list()[..4].join(" "))
    == ["0% 15 Jun 2027", "4.375% 31 Oct 2028"]
  expect totals(tab) == ["−1,856.04", "+6,374,881.37", "+29.10"]

  for label in ["Sheet", "Start a blank sheet"] { tab.click(label) }
  expect tab.value("Smallest trade") == "250,000"
  for label in ["Sheet", "Load the example"] { tab.click(label) }
  expect tab.value("Smallest trade") == "0"
}

const mark = " Small, but needed"

fn needed(tab: BrowserTab) -> List<Text> {
  listed(tab).filter_map(trade => Text(try trade.strip_suffix(mark)))
}

fn limit_note(limit: Str) -> Text {
  "Some small trades are needed to keep the total risk left within {limit}, which is the risk of"
    + " half a lot of every hedge bond. A larger lot lets more be skipped."
}

test "the example makes the small trades that keep its risk left within the limit" {
  tab = open_tab("/")
  set_lot(tab, "100,000")
  set_smallest_trade(tab, "1m")
  expect totals(tab)[2] == "−115.42" and listed(tab)[0] == "8 trades, and 4 skipped as too small"
  expect needed(tab) == ["Buy 800,000 of the 3% 15 Apr 2047"]
  expect tab.is_visible(limit_note("295.21"))

  set_smallest_trade(tab, "250k")
  expect totals(tab)[2] == "+29.10" and needed(tab) == []
  expect not tab.is_visible(limit_note("295.21"))

  set_smallest_trade(tab, "2m")
  expect totals(tab)[2] == "+267.98" and listed(tab)[0] == "7 trades, and 5 skipped as too small"
  expect needed(tab) == [
    "Buy 1,800,000 of the 2.75% 30 Sep 2027",
    "Buy 900,000 of the 3.875% 15 Mar 2028",
    "Buy 1,100,000 of the 4.75% 15 Apr 2057",
  ]

  tab.click(book)
  expect listed(tab) == ["No trades, and 5 skipped as too small"] and totals(tab)[2] == "+267.98"
}

test "a needed trade counts in the table, the totals, the slider and booking" {
  tab = open_sheet(sheet_in_lots())
  set_smallest_trade(tab, "600k")
  expect trades(tab) == ["Too small", "Sell 580,000", "Sell 850,000"]
  expect needed(tab) == ["Sell 580,000 of the 6% 15 Jan 2028"]
  expect tab.is_visible(limit_note("1.96"))
  expect totals(tab) == ["−265.24", "+1,449,480.22", "+0.17"]
  expect slider_gains(tab)[2] == "+6,614.40"

  tab.click(book)
  expect trades(tab) == ["Too small", "None", "None"] and tab.is_disabled(book)
}

test "every small trade may be needed, and in lots of 1 even the least is" {
  tab = open_sheet(Sheet { ..small_sheet(), lot: 100_000, smallest_trade: 1_000_000 })
  expect trades(tab) == ["None", "Sell 600,000", "Sell 900,000"]
  expect listed(tab)[0] == "2 trades" and needed(tab).size == 2 and totals(tab)[2] == "+14.40"

  set_lot(tab, "1")
  set_smallest_trade(tab, "50k")
  expect trades(tab) == ["Buy 34,373", "Sell 583,008", "Sell 854,796"]
  expect needed(tab) == ["Buy 34,373 of the 0% 15 Jul 2027"]
}

test "a selected payment makes the small trades that it needs too" {
  tab = open_sheet(Sheet { ..sheet_in_lots(), smallest_trade: 2_000_000 })
  tab.click("Selected payment")
  expect trades(tab) == ["Too small", "Sell 1,000,000", "None"] and totals(tab)[2] == "+1.44"
  expect needed(tab) == ["Sell 1,000,000 of the 6% 15 Jan 2028"]
  expect tab.is_visible(limit_note("1.96"))
}
