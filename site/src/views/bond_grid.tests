import test_tabs { css }
import ../desk {
  cell, column, desk_sheet, empty_sheet, enter, key_in, open_sheet, paste_at, rows, sheet_in_lots,
}

with test_tabs

test "each bond shows its discount factor and forward rate, and is repriced to its quote" {
  expect rows(open_sheet(desk_sheet()), :bonds) == [
    "15 Jul 2027 0.000% 98.0000 0.980000 4.074% 98.0000 In curve",
    "15 Jan 2028 6.000% 101.8500 0.960291 4.030% 101.8500 In curve",
    "31 Aug 2029 4.000% 99.5156 0.896824 4.202% 99.5156 In curve",
    "15 Feb 2032 4.500% 100.7500 0.803749 4.454% 100.7500 In curve",
    "15 Feb 2037 3.000% 87.5000 0.633170 4.766% 87.5000 In curve",
    "Add a bond",
  ]
}

test "bonds are typed one after another without the mouse, in any order, and are kept" {
  tab = open_sheet(empty_sheet())
  tab.click(cell(:bonds, 1, "Maturity"))
  key_in(tab, "15 jan 2028\t6\t101.85\n2027-07-15\t0\t98\t2/15/56\t4\n")
  tab.reload()

  expect rows(tab, :bonds) == [
    "15 Jan 2028 6.000% 101.8500 0.960291 4.030% 101.8500 In curve",
    "15 Jul 2027 0.000% 98.0000 0.980000 4.074% 98.0000 In curve",
    "15 Feb 2056 4.000% Unfinished",
    "Add a bond",
  ]
  tab.click("Sort by maturity")
  expect column(tab, :bonds, "Maturity")
    == ["15 Jul 2027", "15 Jan 2028", "15 Feb 2056", "Add a bond"]
}

test "Enter goes down the prices, so that a column of them can be retyped" {
  tab = open_sheet(desk_sheet())
  enter(tab, cell(:bonds, 1, "Price"), "98.1\n101.9")
  expect column(tab, :bonds, "Price")[..3] == ["98.1000", "101.9000", "99.5156"]
}

test "an entry that can't be read is explained, and Escape puts back what was there" {
  tab = open_sheet(desk_sheet())
  before = rows(tab, :bonds)
  enter(tab, cell(:bonds, 2, "Price"), "10185")
  expect tab.is_visible("Price: must be a price above 0 and under 1000, such as 99.52 or 99-16+")
  tab.press("escape")
  expect rows(tab, :bonds) == before
}

test "an entry is kept when another cell is clicked" {
  tab = open_sheet(desk_sheet())
  tab.click(cell(:bonds, 1, "Price"))
  key_in(tab, "97")
  tab.click(cell(:bonds, 3, "Maturity"))
  expect tab.texts(cell(:bonds, 1, "Discount")) == ["0.970000"]
}

test "a paste from a spreadsheet adds the rows that it needs, unless a cell is wrong" {
  tab = open_sheet(empty_sheet())
  paste_at(tab, :bonds, 1, "Maturity", "2027-07-15\t0\t98\r\n2028-01-15\t6\toops\r\n")
  expect rows(tab, :bonds) == ["Add a bond"]
  paste_at(tab, :bonds, 1, "Maturity", "2027-07-15\t0\t98\r\n2028-01-15\t6%\t101.85\r\n")
  expect column(tab, :bonds, "Discount") == ["0.980000", "0.960291", ""]
}

test "a bond that's unticked leaves the curve, which then prices it differently" {
  tab = open_sheet(desk_sheet())
  tab.click("Use the 4% 31 Aug 2029")
  expect rows(tab, :bonds)[2] == "31 Aug 2029 4.000% 99.5156 99.2932 Left out"

  tab.click(cell(:bonds, 3, "Maturity"))
  tab.press("left")
  tab.press("enter")
  expect tab.is_checked("Use the 4% 31 Aug 2029")
}

test "a bond that's entered where an unticked one was cleared is in the curve" {
  tab = open_sheet(desk_sheet())
  tab.click("Use the 6% 15 Jan 2028")
  tab.click(cell(:bonds, 2, "Maturity"))
  for key in ["shift+right", "shift+right", "delete"] { tab.press(key) }
  paste_at(tab, :bonds, 2, "Maturity", "2028-01-15\t6\t101.85")
  expect rows(tab, :bonds) == rows(open_sheet(desk_sheet()), :bonds)
}

test "a bond that the curve can't use says why" {
  tab = open_sheet(desk_sheet())
  paste_at(tab, :bonds, 6, "Maturity", "2028-01-15\t0\t96\n2040-01-15\t9\t9.5\n2027-01-15\t2\t100")
  expect column(tab, :bonds, "Status")[5..8] == ["Same date", "No rate fits", "Matured"]
}

test "a double click on a row's button removes just that row" {
  tab = open_sheet(desk_sheet())
  tab.double_click("Remove the 6% 15 Jan 2028")
  expect column(tab, :bonds, "Coupon") == ["0.000%", "4.000%", "4.500%", "3.000%", ""]
}

test "Enter on a Remove cell removes its bond, and on the blank row's changes nothing" {
  tab = open_sheet(sheet_in_lots())
  before = rows(tab, :bonds)
  tab.click(cell(:bonds, 2, "Status"))
  for key in ["right", "right", "enter"] { tab.press(key) }
  after = rows(tab, :bonds)
  expect column(tab, :bonds, "Coupon") == ["0.000%", "4.000%", ""]
  expect column(tab, :bonds, "Discount") == ["0.980000", "0.896849", ""]

  tab.press("ctrl+z")
  expect rows(tab, :bonds) == before
  tab.press("ctrl+y")
  expect rows(tab, :bonds) == after

  tab.click(cell(:bonds, 3, "Remove"))
  tab.press("enter")
  expect rows(tab, :bonds) == after
  tab.press("ctrl+z")
  expect rows(tab, :bonds) == before and tab.is_disabled("Undo")
}

test "removing or adding a long bond leaves the shorter ones' figures, wherever its row is" {
  var sheet = desk_sheet()
  sheet.bonds.reverse()
  tab = open_sheet(sheet)
  before = rows(tab, :bonds)
  tab.click("Remove the 4.5% 15 Feb 2032")
  expect rows(tab, :bonds)[1..] == before[2..] and rows(tab, :bonds)[0] != before[0]
  paste_at(tab, :bonds, 5, "Maturity", "2031-02-15\t9\t110")
  expect rows(tab, :bonds)[1..4] == before[2..5]
}

test "a refused entry doesn't land on another bond when the rows move under it" {
  var sheet = desk_sheet()
  sheet.bonds.reverse()
  tab = open_sheet(sheet)
  enter(tab, cell(:bonds, 1, "Price"), "8x")
  tab.click("Sort by maturity")

  expect tab.count(css("input[aria-label='Price']")) == 0
  expect rows(tab, :bonds) == rows(open_sheet(desk_sheet()), :bonds)
}
