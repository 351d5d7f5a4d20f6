import test_tabs { BrowserTab, css }
import ../desk {
  amount_reason, cell, downloaded, empty_sheet, enter, key_in, news, open_sheet, paste_at, refusal,
  rows, small_sheet,
}
import ../rules/samples { bond_row, holding_row }
import ../rules/sheet { Sheet }

with test_tabs

fn total(tab: BrowserTab) -> List<Text> { tab.texts(css(".held-total")) }

test "a short holding is valued without the coupon on settlement, and moves nothing else" {
  tab = open_sheet(small_sheet())
  before = rows(tab, :bonds) + rows(tab, :payments)
  expect rows(tab, :holdings) == ["Add a holding"] and total(tab) == []

  tab.click(cell(:holdings, 1, "Maturity"))
  key_in(tab, "1/15/28\t6\t-500k\n")
  tab.reload()
  expect rows(tab, :holdings) == ["15 Jan 2028 6.000% −500,000.00 −509,250.00", "Add a holding"]
  expect total(tab) == ["−509,250.00"] and tab.texts(css(".total")) == ["*1,410,826.75"]
  expect rows(tab, :bonds) + rows(tab, :payments) == before
}

test "a holding needs no quote, and is starred if it matures after the last bond" {
  tab = open_sheet(Sheet { ..small_sheet(), payments: [] })
  paste_at(tab, :holdings, 1, "Maturity", "2028-08-31\t5\t1m")
  expect rows(tab, :holdings)[0] == "31 Aug 2028 5.000% 1,000,000.00 1,031,824.63"
  expect total(tab) == ["1,031,824.63"] and not tab.screen().contains("*")

  paste_at(tab, :holdings, 1, "Maturity", "2030-05-15\t3\t200,000")
  expect rows(tab, :holdings)[0] == "15 May 2030 3.000% 200,000.00 *193,622.38 After the last bond"
  expect total(tab) == ["*193,622.38"]
  expect tab.is_visible("* Includes 1 holding after the last bond.")

  enter(tab, cell(:holdings, 1, "Maturity"), "2029-08-31")
  expect not tab.screen().contains("*")
}

test "a holding that has matured or is unfinished says so, and changes no figure" {
  tab = open_sheet(Sheet { ..small_sheet(), holdings: [holding_row("2028-08-31", "5", "1m")] })
  before = tab.texts(css("#offsets, #summary dd"))
  paste_at(tab, :holdings, 2, "Maturity", "2027-01-15\t5\t1m\n2029-01-15\t\t1m")
  expect rows(tab, :holdings)[1..3]
    == ["15 Jan 2027 5.000% 1,000,000.00 Matured", "15 Jan 2029 1,000,000.00 Unfinished"]
  expect total(tab) == ["1,031,824.63"] and tab.texts(css("#offsets, #summary dd")) == before
  expect tab.is_visible("1 holding, leaving out 2 with no value")
}

test "a holding that the curve can't value says why, in the grid and in the CSV" {
  var sheet = empty_sheet()
  sheet.bonds = [bond_row("2028-01-15", "0", "200")]
  sheet.holdings = [holding_row("2040-01-15", "5", "1m")]
  tab = open_sheet(sheet)

  for why in ["Too far past the curve", "No curve yet"] {
    expect rows(tab, :holdings)[0] == "15 Jan 2040 5.000% 1,000,000.00 {why}"
    expect downloaded(tab, "Holding's maturity") == ["2040-01-15,5,1000000,,{why}"]
    tab.click("Use the 0% 15 Jan 2028")
  }
}

test "a paste of holdings is refused whole, by line, text and column" {
  tab = open_sheet(small_sheet())
  paste_at(tab, :holdings, 1, "Maturity", "2028-08-31\t5\t1m\n2030-05-15\t3\tlots")
  expect news(tab, :holdings) == refusal(2, "lots", "Face value", amount_reason)
  expect rows(tab, :holdings) == ["Add a holding"] and tab.is_disabled("Undo")
}

test "holdings are removed by the mouse or by Enter, or with the sheet, and Undo brings them back" {
  tab = open_sheet(small_sheet())
  paste_at(tab, :holdings, 1, "Maturity", "2028-08-31\t5\t1\n2028-08-31\t5\t2\n2028-08-31\t5\t3")
  before = rows(tab, :holdings)
  tab.click("Remove holding 2")
  tab.click(cell(:holdings, 1, "Note"))
  for key in ["right", "enter"] { tab.press(key) }
  expect rows(tab, :holdings) == before[2..]

  for label in ["Sheet", "Start a blank sheet"] { tab.click(label) }
  expect rows(tab, :holdings) == ["Add a holding"]
  for _ in 0..3 { tab.click("Undo") }
  expect rows(tab, :holdings) == before
}
