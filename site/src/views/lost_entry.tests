import test_tabs
import ../desk {
  Table, cell, enter, key_in, news, open_sheet, retype_by_touch, sheet_in_lots, three_of_each,
}

with test_tabs

test "a refused entry that Undo takes away is said not to have been kept" {
  tab = open_sheet(sheet_in_lots())
  enter(tab, cell(:bonds, 1, "Price"), "98.1")
  enter(tab, cell(:bonds, 1, "Coupon"), "x")
  tab.click("Undo")
  expect news(tab, :bonds) == "“x” wasn't kept."
}

test "wherever she clicks or taps next, an entry is kept, or the page says that it wasn't" {
  set_time_limit(120s)
  (table, heading, good, shown, worked_out, other) = each(
    (Table.bonds, "Price", "97", "97.0000", "Discount", "Coupon"),
    (Table.payments, "Date", "3/7/31", "7 Mar 2031", "Driven by", "Amount"),
    (Table.holdings, "Face value", "7", "7.00", "Note", "Face value"),
  )

  is_by_touch = each(true, false)
  tab = open_sheet(three_of_each(), has_touch: is_by_touch)
  entry = cell(table, 2, heading)
  remove = cell(table, 3, "Remove", part: ".remove")

  for next in [cell(table, 1, heading), cell(table, 2, worked_out), cell(table, 4, other), remove] {
    for typed in [good, "soon"] {
      before = tab.texts(entry)
      if is_by_touch {
        retype_by_touch(tab, entry, typed)
        tab.tap(next)
      } else {
        tab.click(entry)
        key_in(tab, typed)
        tab.click(next)
      }

      expect (tab.texts(entry), news(tab, table))
        == if typed == good { ([shown], "") } else { (before, "“soon” wasn't kept.") }
      tab.press("escape")
      while tab.is_enabled("Undo") { tab.press("ctrl+z") }
    }
  }
}
