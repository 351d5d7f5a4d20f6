import test_tabs { css }
import ../desk { cell, column, desk_sheet, empty_sheet, enter, key_in, open_sheet, paste_at, rows }

with test_tabs

test "each payment shows its value and the quote that drives it" {
  tab = open_sheet(desk_sheet())
  expect rows(tab, :payments) == [
    "Loan 15 Jan 2028 1,030,000.00 989,100.00 6% 15 Jan 2028",
    "Buyback 30 Jun 2031 −2,500,000.00 −2,066,562.30 4.5% 15 Feb 2032",
    "Lease 1 Jan 2040 500,000.00 *276,026.39 3% 15 Feb 2037",
    "Add a payment",
  ]
  expect tab.count(css(".footnote")) == 1

  tab.click("Remove payment 3")
  expect column(tab, :payments, "Payment") == ["Loan", "Buyback", "Add a payment"]
  expect tab.count(css(".footnote")) == 0
}

test "a payment's value follows its driver's quote, and not a longer bond's" {
  tab = open_sheet(desk_sheet())
  enter(tab, cell(:bonds, 5, "Price"), "80")
  expect column(tab, :payments, "Worth today")[..2] == ["989,100.00", "−2,066,562.30"]
  enter(tab, cell(:bonds, 2, "Price"), "102.85")
  expect column(tab, :payments, "Worth today")[0] == "999,100.00"
}

test "payments are typed or pasted, with or without a name" {
  tab = open_sheet(desk_sheet())
  tab.click(cell(:payments, 4, "Payment"))
  key_in(tab, "Fee\t2027-07-15\t-2.5k\n")
  paste_at(tab, :payments, 5, "Date", "2027-01-15\t1,000\n2026-12-31\t7\n2030-01-01\t")
  tab.reload()

  expect rows(tab, :payments)[3..7] == [
    "Fee 15 Jul 2027 −2,500.00 −2,450.00 0% 15 Jul 2027",
    "15 Jan 2027 1,000.00 1,000.00 No quote",
    "31 Dec 2026 7.00 Before settlement",
    "1 Jan 2030 Unfinished",
  ]
}

test "with no bonds, a payment isn't given a value" {
  var sheet = empty_sheet()
  sheet.payments = desk_sheet().payments
  expect rows(open_sheet(sheet), :payments)[0] == "Loan 15 Jan 2028 1,030,000.00 No curve yet"
}

test "a payment on the last maturity isn't past the curve" {
  tab = open_sheet(desk_sheet())
  enter(tab, cell(:payments, 3, "Date"), "2037-02-15")
  expect tab.count(css(".footnote")) == 0
}

test "Enter removes a payment from its button's cell, and from no other" {
  tab = open_sheet(desk_sheet())
  tab.click(cell(:payments, 2, "Driven by"))
  tab.press("enter")
  expect rows(tab, :payments).size == 4
  tab.press("right")
  tab.press("enter")
  expect column(tab, :payments, "Payment") == ["Loan", "Lease", "Add a payment"]
}
