import test_tabs { BrowserTab, css }
import ../desk { bonds, desk_sheet, empty_sheet, expected, open_sheet, paste_at, rows }

with test_tabs

const price_reason = "must be a price above 0 and under 1000, such as 99.52 or 99-16+"
const coupon_reason = "must be a percentage from 0 to 100, such as 4.25 or 4 1/4"
const amount_reason = "must be an amount up to a trillion, such as 250,000 or -1.5m"

// What's said under a grid.
fn news(tab: BrowserTab, table: Str) -> Text {
  tab.texts(css("{table} .entry-grid [role=status]")).join(" ")
}

fn refusal(line: Int, text: Str, label: Str, reason: Str) -> Text {
  "Nothing was changed. Line {line} of the paste has \"{text}\" under {label}: {reason}"
}

test "a refused paste names its wrong cell, until one is taken" {
  tab = open_sheet(empty_sheet())
  paste_at(tab, bonds, 1, 2, "2027-07-15\t0\t98\n2028-01-15\t6\tn/a\n2029-08-31\t4\t99-16+")
  expect news(tab, bonds)
    == `Nothing was changed. Line 2 of the paste has "n/a" under Price: ` + price_reason
  expect rows(tab, bonds) == ["Add a bond"] and tab.is_disabled("Undo")

  paste_at(tab, bonds, 1, 2, "2027-07-15\t0\t98\n2028-01-15\t6\t101.85\n2029-08-31\t4\t99-16+")
  expect news(tab, bonds) == "Changed 9 cells"
  expect desk.column(tab, bonds, 5) == ["0.980000", "0.960291", "0.896824", ""]
}

test "lines count from the top of the paste, and its refusal isn't a step to undo" {
  var sheet = desk_sheet()
  sheet.bonds.truncate(3)
  tab = open_sheet(sheet)
  tab.click("Use the 6% 15 Jan 2028")
  paste_at(tab, bonds, 2, 4, "101,9\n99.6")

  expect news(tab, bonds) == refusal(1, "101,9", "Price", price_reason)
  expect desk.column(tab, bonds, 4) == ["98.0000", "101.8500", "99.5156", ""]
  tab.click("Undo")
  expect tab.is_checked("Use the 6% 15 Jan 2028") and tab.is_disabled("Undo")
}

test "an empty line counts, and the first of two wrong cells is named" {
  tab = open_sheet(empty_sheet())
  paste_at(tab, bonds, 1, 2, "2027-07-15\t0\t98\n\n2029-08-31\tx\ty")
  expect news(tab, bonds) == refusal(3, "x", "Coupon", coupon_reason)
}

test "a refused paste of payments names its wrong cell" {
  tab = open_sheet(desk_sheet())
  paste_at(tab, expected, 4, 1, "Fee\t2030-01-15\t250k\nFine\t2031-02-15\t1,5")
  expect news(tab, expected) == refusal(2, "1,5", "Amount", amount_reason)
}
