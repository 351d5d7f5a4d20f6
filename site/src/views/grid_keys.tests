import test_tabs { BrowserTab }
import ../desk {
  Table, amount_reason, cell, column, inside, key_in, news, open_sheet, sheet_in_lots,
  three_of_each,
}

with test_tabs

fn is_selected(tab: BrowserTab, target: Str) -> Bool {
  tab.attribute(target, "aria-selected") == "true"
}

test "Down keeps an amount and moves to the next, and each is a step of Undo" {
  tab = open_sheet(sheet_in_lots())
  tab.click(cell(:payments, 1, "Amount"))
  key_in(tab, "500")
  tab.press("down")
  key_in(tab, "250\n")
  expect column(tab, :payments, "Amount") == ["500.00", "250.00", ""]
  tab.click("Undo")
  expect column(tab, :payments, "Amount") == ["500.00", "500,000.00", ""]
  tab.click("Undo")
  expect tab.is_disabled("Undo")
}

test "Up keeps a price and moves to the one above, or stays on the top row" {
  tab = open_sheet(sheet_in_lots())
  tab.click(cell(:bonds, 2, "Price"))
  for price in ["101.9", "98.1"] {
    key_in(tab, price)
    tab.press("up")
  }

  expect column(tab, :bonds, "Price")[..2] == ["98.1000", "101.9000"]
  expect is_selected(tab, cell(:bonds, 1, "Price"))
}

test "an entry that's refused stays open with its reason after Down or Up" {
  tab = open_sheet(sheet_in_lots())
  tab.click(cell(:payments, 1, "Amount"))
  key_in(tab, "2,00")
  tab.press(each("down", "up"))
  expect news(tab, :payments) == "Amount: {amount_reason}" and tab.is_disabled("Undo")
  key_in(tab, "0\n")
  expect column(tab, :payments, "Amount") == ["2,000.00", "500,000.00", ""]
}

// A grid, one of its columns, and how that shows a 7.
const sevens: List<(Table, Text, Text)> = [
  (:bonds, "Coupon", "7.000%"),
  (:bonds, "Price", "7.0000"),
  (:payments, "Payment", "7"),
  (:payments, "Amount", "7.00"),
  (:holdings, "Face value", "7.00"),
]

test "in any grid and row, Down and Up keep an entry and move one row in its column" {
  set_time_limit(120s)
  (table, heading, seven) = sevens[each(0..5)]
  tab = open_sheet(three_of_each())
  before = column(tab, table, heading)

  for row in [1, 3, 4] {
    for (key, step) in [("down", 1), ("up", -1), ("shift+down", 1)] {
      tab.click(cell(table, row, heading))
      tab.press("7")
      tab.press(key)
      expect column(tab, table, heading)[..row] == before[..row - 1] + [seven]
      expect tab.count(inside(table, "td[aria-selected=true]")) == 1
      expect is_selected(tab, cell(table, max(1, row + step), heading))
      tab.press("ctrl+z")
      expect tab.is_disabled("Undo")
    }
  }
}

test "Down from the blank row stays there if nothing was entered" {
  tab = open_sheet(three_of_each())
  tab.click(cell(:payments, 4, "Amount"))
  for key in ["enter", "down"] { tab.press(key) }
  expect is_selected(tab, cell(:payments, 4, "Amount")) and tab.is_disabled("Undo")
}
