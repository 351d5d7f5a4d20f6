import test_tabs
import ../desk { cell, column, key_in, open_sheet, retype_by_touch, sheet_in_lots, three_of_each }

with test_tabs

test "prices that are retyped down the column by touch are all kept" {
  tab = open_sheet(sheet_in_lots(), has_touch: true)
  tab.resize(1024, 768)
  for i, price in ["98.1", "101.9", "99.6\n"] {
    retype_by_touch(tab, cell(:bonds, i + 1, "Price"), price)
  }

  expect column(tab, :bonds, "Price") == ["98.1000", "101.9000", "99.6000", ""]

  retype_by_touch(tab, cell(:bonds, 1, "Price"), "98.2")
  tab.tap("Hedge with the 4% 31 Aug 2029")
  expect tab.texts(cell(:bonds, 1, "Price")) == ["98.2000"]
  expect tab.is_checked("Hedge with the 4% 31 Aug 2029")
}

test "a finger that scrolls a grid leaves its entry open" {
  tab = open_sheet(three_of_each(), has_touch: true)
  retype_by_touch(tab, cell(:bonds, 1, "Price"), "97")
  tab.finger_down(cell(:bonds, 3, "Price"), 20.0, 20.0)
  tab.finger_move(cell(:bonds, 3, "Price"), 20.0, -40.0)
  tab.finger_up()
  key_in(tab, ".5\n")
  expect column(tab, :bonds, "Price")[..3] == ["97.5000", "101.8500", "99.5156"]
}
