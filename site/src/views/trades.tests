import test_tabs { css }
import ../desk { column, open_sheet, set_lot, small_sheet }

with test_tabs

const lot_refusal =
  "The lot wasn't changed. It must be a whole number from 1 to 100 million, such as 10,000 or 1m."

test "trades are in whole lots, and the lot is saved and undone with the sheet" {
  tab = open_sheet(small_sheet())
  set_lot(tab, "100,000")
  expect column(tab, "#offsets", 5) == ["None", "Sell 600,000", "Sell 900,000"]
  set_lot(tab, "10k")
  expect tab.value("Lot") == "10,000"
  tab.click("Undo")
  expect tab.value("Lot") == "100,000"
  tab.reload()
  expect column(tab, "#offsets", 5) == ["None", "Sell 600,000", "Sell 900,000"]

  for label in ["Sheet", "Start a blank sheet"] { tab.click(label) }
  expect tab.value("Lot") == "100,000"
  for label in ["Sheet", "Load the example"] { tab.click(label) }
  expect tab.value("Lot") == "1"
}

test "a lot that isn't a whole number from 1 to 100 million isn't taken" {
  tab = open_sheet(small_sheet())
  for text in ["0", "2.5", "100,000,001", ""] {
    set_lot(tab, text)
    expect tab.is_visible(lot_refusal) and tab.value("Lot") == "1" and tab.is_disabled("Undo")
  }

  tab.click("Remove payment 2")
  expect not tab.is_visible(lot_refusal)
}
