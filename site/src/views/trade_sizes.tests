import test_tabs { css }
import ../desk {
  book, column, listed, open_sheet, rows, saved_sheet, set_lot, set_smallest_trade, sheet_in_lots,
  small_sheet, trades,
}

with test_tabs

const lot_refusal =
  "The lot wasn't changed. It must be a whole number from 1 to 100 million, such as 10,000 or 1m."

const smallest_trade_refusal = "The smallest trade wasn't changed. It must be a whole number from 0"
  + " to 100 million, such as 0 or 250k."

test "trades are in whole lots, and the lot is saved and undone with the sheet" {
  tab = open_sheet(small_sheet())
  set_lot(tab, "100,000")
  expect trades(tab) == ["None", "Sell 600,000", "Sell 900,000"]
  set_lot(tab, "10k")
  expect tab.value("Lot") == "10,000"
  tab.click("Undo")
  expect tab.value("Lot") == "100,000"
  tab.reload()
  expect trades(tab) == ["None", "Sell 600,000", "Sell 900,000"]

  for label in ["Sheet", "Start a blank sheet"] { tab.click(label) }
  expect tab.value("Lot") == "100,000"
  for label in ["Sheet", "Load the example"] { tab.click(label) }
  expect tab.value("Lot") == "1"
}

test "a lot that isn't a whole number from 1 to 100 million isn't taken" {
  tab = open_sheet(small_sheet())
  for text in ["0", "2.5", "100,000,001", ""] {
    set_lot(tab, text)
    expect tab.is_visible(lot_refusal) and tab.value("Lot") == "1" and tab.is_disabled("Undo")
  }

  tab.click("Remove payment 2")
  expect not tab.is_visible(lot_refusal)
}

test "a smallest trade that isn't a whole number from 0 to 100 million isn't taken" {
  tab = open_sheet(sheet_in_lots())
  set_smallest_trade(tab, each("-1", "2.5", "100,000,001", ""))
  expect tab.is_visible(smallest_trade_refusal)
  expect tab.value("Smallest trade") == "0" and tab.is_disabled("Undo")
}

test "only the latest refusal shows, and it goes once a size is taken" {
  tab = open_sheet(sheet_in_lots())
  alert = css("#trades [role=alert]")
  tab.type("Lot", "100,00")
  tab.press("tab")
  expect tab.texts(alert) == [lot_refusal]
  set_smallest_trade(tab, "2.5")
  expect tab.texts(alert) == [smallest_trade_refusal]
  tab.click(book)
  expect tab.texts(alert) == ["{smallest_trade_refusal} Nothing was booked."]

  set_smallest_trade(tab, "50k")
  expect tab.texts(alert) == [] and tab.value("Lot") == "10,000"
  expect listed(tab)[0] == "2 trades, and 1 skipped as too small"
}

test "straight after a refusal, Book books nothing until it's clicked again" {
  (label, kept, why) =
    each(("Lot", "10,000", lot_refusal), ("Smallest trade", "0", smallest_trade_refusal))
  tab = open_sheet(sheet_in_lots())
  tab.type(label, "100,00")
  if each(false, true) { tab.press("enter") }
  tab.click(book)
  expect tab.is_visible("{why} Nothing was booked.") and tab.value(label) == kept
  expect rows(tab, :holdings) == ["Add a holding"] and tab.is_disabled("Undo")

  tab.click(book)
  expect column(tab, :holdings, "Face value") == ["30,000.00", "−580,000.00", "−850,000.00", ""]
  expect not tab.has_text(css("#trades"), why)
}

test "a refusal holds up Book from the keyboard and by touch too" {
  tab = open_sheet(sheet_in_lots(), has_touch: true)
  is_by_touch = each(false, true)
  tab.type("Smallest trade", "2.5")
  if not is_by_touch { tab.press("tab") }
  for booked in [0, 3] {
    if is_by_touch { tab.tap(book) } else { tab.press("enter") }
    expect saved_sheet(tab).holdings.size == booked
    expect tab.has_text(css("#trades"), smallest_trade_refusal) == (booked == 0)
  }
}

test "a refusal that she has mended, or clicked away from, doesn't hold up Book" {
  tab = open_sheet(sheet_in_lots())
  tab.type("Lot", "100,00")
  if each(false, true) {
    tab.press("enter")
    set_lot(tab, "10k")
  } else {
    tab.click(css("#trades h2"))
  }

  tab.click(book)
  expect saved_sheet(tab).holdings.size == 3
}
