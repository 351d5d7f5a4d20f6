// Booking the trades to the holdings.
import json
import test_tabs { css, open_tab, wait }
import ../desk {
  book, cell, column, enter, listed, marked_sheet, open_sheet, rows, saved_sheet, sheet_in_lots,
  slider_gains, small_sheet, totals, trades,
}
import ../rules/samples { bond_row, holding_row, payment_row }
import ../rules/sheet { BondRow, Sheet }

with test_tabs

test "booking adds the trades to the holdings, leaves the risk that was shown, and is one Undo" {
  tab = open_sheet(Sheet { ..marked_sheet(), holdings: [holding_row("2029-08-31", "4", "-300k")] })
  expect trades(tab) == ["Sell 880,000", "None", "Sell 610,000"]
  expect slider_gains(tab) == ["−6,604.17", "+1,832.00", "+4,780.22", "+8.05"]
  (before, left) = (rows(tab, :holdings) + listed(tab), column(tab, :offsets, "Risk left"))

  tab.click(book)
  expect rows(tab, :holdings) == [
    "31 Aug 2029 4.000% −910,000.00 −919,367.88",
    "15 Jul 2027 0.000% −880,000.00 −862,400.00",
    "Add a holding",
  ]
  expect tab.texts(css(".held-total")) == ["−1,781,767.88"]
  expect column(tab, :offsets, "If its yield rises 1 bp") == left
    and left == ["+43.91", "−57.34", "+13.53"]
  expect listed(tab) == ["No trades"] and tab.is_disabled(book)

  tab.press("ctrl+z")
  expect rows(tab, :holdings) + listed(tab) == before and tab.is_disabled("Undo")
}

test "a selected payment's trades can't be booked" {
  tab = open_sheet(marked_sheet())
  tab.click("Selected payment")
  expect listed(tab).size == 3 and tab.is_disabled(book)
}

test "half a lot goes toward zero, and isn't traded once the rest is booked" {
  (amount, trade) = each(("150,000", "Sell 100,000"), ("150,001", "Sell 200,000"))
  payments = [payment_row("", "2027-07-15", amount)]
  tab = open_sheet(Sheet { ..small_sheet(), payments, lot: 100_000 })
  expect listed(tab) == ["1 trade", "{trade} of the 0% 15 Jul 2027"]
  tab.click(book)
  expect listed(tab) == ["No trades"]
}

test "if one face value would pass a trillion, no trade is booked, and the page says why" {
  why = "Nothing was booked, since a holding of the 4% 31 Aug 2029 would pass a trillion in"
    + " face value."
  tab = open_sheet(Sheet { ..small_sheet(), payments: [payment_row("", "2031-02-15", "1000b")] })
  tab.click(book)
  expect tab.is_visible(why)
    and rows(tab, :holdings) == ["Add a holding"]
    and tab.is_disabled("Undo")
  enter(tab, cell(:payments, 1, "Amount"), "1b")
  expect not tab.is_visible(why)
}

test "a hedge bond that's so mispriced that it hardly moves asks for more than can be booked" {
  var sheet = marked_sheet()
  sheet.bonds[0] = BondRow { ..bond_row("2027-02-01", "0", "0.5"), is_marked: true }
  sheet.bonds[1].coupon = sheet.bonds[0].coupon
  tab = open_sheet(sheet)
  tab.click(book)
  expect tab.has_text(css("#trades"), "Nothing was booked, since a holding of the 0% 1 Feb 2027")
  expect tab.is_disabled("Undo")
}

test "a hedge bond that doesn't move at all has an endless trade, which can't be booked" {
  var sheet = sheet_in_lots()
  sheet.bonds[0] = BondRow { ..bond_row("2027-01-16", "0", "2"), is_marked: true }
  tab = open_sheet(sheet)
  expect trades(tab) == ["Sell over a trillion", "None", "None"]
  expect column(tab, :offsets, "Cash from the trade")[0] == "—"
  expect column(tab, :offsets, "Risk left")[0] == "—"
  expect totals(tab) == ["−268.09", "—", "—"]

  tab.click(book)
  expect tab.is_visible(
    "Nothing was booked, since a holding of the 0% 16 Jan 2027 would pass a trillion in face value."
  )
  expect rows(tab, :holdings) == ["Add a holding"]
}

test "trades that another tab has just made out of date aren't booked over its work" {
  tab = open_sheet(marked_sheet())
  newer = Sheet { ..marked_sheet(), holdings: [holding_row("2029-08-31", "4", "-300k")] }
  tab.store(:local, "worksheet", json.encode(newer), is_heard: false)
  tab.click(book)
  expect saved_sheet(tab) == newer
  expect trades(tab) == ["Sell 880,000", "None", "Sell 610,000"]
}

test "marking a bond or booking leaves the example's quotes made up" {
  tab = open_tab("/")
  tab.click("Hedge with the 4% 15 Apr 2030")
  tab.click(book)
  expect rows(tab, :holdings).size == 2 and tab.is_visible("12 made-up quotes remain")
}

test "Book takes a smallest trade that's typed without Enter, even as the list gets shorter" {
  tab = open_sheet(sheet_in_lots(), has_touch: true)
  tab.resize(each(700, 1440), 800)
  tab.type("Smallest trade", "50k")
  tab.hover(css(".method"))
  if each(false, true) {
    tab.tap(book)
  } else {
    tab.point_at(book, 60.0, 10.0)
    tab.pointer_down()
    wait(100ms)
    tab.pointer_up()
  }

  expect column(tab, :holdings, "Face value") == ["−580,000.00", "−850,000.00", ""]
}
