import test_tabs { css, open_tab }
import ../desk { cell, column, desk_sheet, enter, key_in, open_sheet, paste_at, rows }

with test_tabs

test "a paste and a removal are each undone and redone as one step" {
  tab = open_sheet(desk_sheet())
  before = rows(tab, :bonds)
  expect tab.is_disabled("Undo") and tab.is_disabled("Redo")
  paste_at(tab, :bonds, 6, "Maturity", "2040-01-15\t4\t92\n2045-01-15\t4\t90")
  pasted = rows(tab, :bonds)
  tab.click("Remove the 6% 15 Jan 2028")

  tab.click("Undo")
  expect rows(tab, :bonds) == pasted
  tab.press("ctrl+z")
  expect rows(tab, :bonds) == before and tab.is_disabled("Undo")
  tab.press("ctrl+shift+z")
  tab.reload()
  expect rows(tab, :bonds) == pasted
}

test "undo goes back 200 changes, and no further" {
  set_time_limit(5m)
  var sheet = desk_sheet()
  sheet.bonds.truncate(1)
  sheet.payments = []
  tab = open_sheet(sheet)

  // Enter on the first cell ticks and unticks its bond.
  tab.click(cell(:bonds, 1, "Maturity"))
  tab.press("left")
  for _ in 0..201 { tab.press("enter") }
  for _ in 0..199 { tab.press("ctrl+z") }
  tab.click("Undo")
  expect tab.is_disabled("Undo") and not tab.is_checked("Use the 0% 15 Jul 2027")
}

test "a change that changes nothing isn't a step" {
  tab = open_sheet(desk_sheet())
  tab.click("Sort by maturity")
  expect tab.is_disabled("Undo")
}

test "the undo key leaves the sheet alone while a cell is being typed in" {
  tab = open_sheet(desk_sheet())
  enter(tab, cell(:bonds, 1, "Price"), "97")
  key_in(tab, "10")
  tab.press("ctrl+z")
  expect tab.texts(cell(:bonds, 1, "Price")) == ["97.0000"]
}

test "a blank sheet, or the example, can be undone" {
  tab = open_sheet(desk_sheet())
  before = rows(tab, :bonds)
  tab.click("Sheet")
  tab.click("Start a blank sheet")
  expect rows(tab, :bonds) == ["Add a bond"] and rows(tab, :payments) == ["Add a payment"]
  key_in(tab, "2030-01-15\n")
  expect rows(tab, :bonds)[0] == "15 Jan 2030 Unfinished"

  tab.click("Sheet")
  tab.click("Load the example")
  expect tab.is_visible("12 made-up quotes remain") and tab.count(css(".doubt")) == 1
  for _ in 0..3 { tab.click("Undo") }
  expect rows(tab, :bonds) == before and not tab.is_visible("12 made-up quotes remain")
}

test "two tabs share the sheet, and neither can undo the other's work" {
  first = open_sheet(desk_sheet())
  second = open_tab("/")
  enter(first, cell(:bonds, 1, "Price"), "97")
  enter(second, cell(:bonds, 2, "Price"), "101")

  expect column(first, :bonds, "Price")[..2] == ["97.0000", "101.0000"]
  expect first.is_disabled("Undo")
  second.click("Undo")
  expect column(first, :bonds, "Price")[..2] == ["97.0000", "101.8500"]
}

test "the download has the curve, the payments and the offsets, and no formula" {
  var sheet = desk_sheet()
  sheet.bonds.truncate(3)
  sheet.bonds[2].is_included = false
  sheet.payments.truncate(1)
  sheet.payments[0].label = "=Loan"
  tab = open_sheet(sheet)
  tab.click("Sheet")
  tab.click("Download as CSV")

  [file] = tab.downloads() else panic("there's one file")
  expect file.name == "curve-2027-01-15.csv"
  expect file.body.starts_with("\u{feff}")
  expect file.text().replace("\"", "").lines() == [
    "Settlement,2027-01-15",
    "",
    "Maturity,Coupon %,Price,Discount,Zero %,Forward %,Status,Hedge",
    "2027-07-15,0,98,0.98000000,4.0740,4.0740,In curve,",
    "2028-01-15,6,101.85,0.96029126,4.0519,4.0301,In curve,",
    "2029-08-31,4,99.515625,,,,Left out,",
    "",
    "Payment,Date,Amount,Worth today,Note",
    "'=Loan,2028-01-15,1030000,989100.00,",
    "",
    "Bond,If its price rises 1,If its yield rises 1 bp,Face value to buy,Risk left",
    "0% 15 Jul 2027,-300.00,1.44,30000,0.00",
    "6% 15 Jan 2028,10000.00,-98.36,-1000000,0.00",
    "",
    "Lot,1",
    "Smallest trade,0",
    "",
    "Holding's maturity,Coupon %,Face value,Worth today,Note",
  ]
}
