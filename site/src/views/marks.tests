// Marking the bonds to hedge with.
import test_tabs { css }
import ../desk {
  cell, column, enter, listed, marked_sheet, open_sheet, paste_at, set_lot, sheet_in_lots,
  small_sheet, totals, trades,
}
import ../rules/samples { bond_row }

with test_tabs

test "only the marked bonds are traded, for everything or for the selected payment" {
  tab = open_sheet(small_sheet())
  for name in ["0% 15 Jul 2027", "4% 31 Aug 2029"] { tab.click("Hedge with the {name}") }
  expect trades(tab) == ["Sell 877,423", "None", "Sell 910,118"]
  set_lot(tab, "10000")
  tab.reload()
  expect trades(tab) == ["Sell 880,000", "None", "Sell 910,000"]
  tab.click("Selected payment")
  expect trades(tab) == ["Sell 1,530,000", "None", "Sell 90,000"]

  tab.click("Payments and holdings")
  for name in ["0% 15 Jul 2027", "6% 15 Jan 2028", "4% 31 Aug 2029"] {
    tab.click("Hedge with the {name}")
  }

  expect trades(tab) == ["None", "Sell 2,700,000", "None"]
}

const zero_is_untraded = "Marked, but not traded while outside the curve: the 0% 15 Jul 2027."

test "a marked bond outside the curve is named, and if it's the only one nothing is traded" {
  tab = open_sheet(marked_sheet())
  expect tab.texts(css(".untraded")) == []
  tab.click("Use the 0% 15 Jul 2027")
  expect tab.texts(css(".untraded")) == [zero_is_untraded]
  expect trades(tab) == ["None", "Sell 1,080,000"]

  tab.click("Hedge with the 4% 31 Aug 2029")
  expect trades(tab) == ["None", "None"]
  expect tab.texts(css(".untraded"))
    == ["{zero_is_untraded} That leaves no bond to hedge with, so there are no trades."]
}

test "a marked row with no name is known by its place" {
  tab = open_sheet(marked_sheet())
  enter(tab, cell(:bonds, 4, "Maturity"), "2035-01-15")
  tab.click("Hedge with the unfinished bond")
  expect tab.texts(css(".untraded"))
    == ["Marked, but not traded while outside the curve: the unfinished bond in row 4."]
}

test "a mark stays with its row through edits and sorting, and is undone, by mouse or by Enter" {
  var sheet = marked_sheet()
  sheet.bonds.swap(0, 1)
  tab = open_sheet(sheet)
  paste_at(tab, :bonds, 2, "Price", "97\n99")
  paste_at(tab, :bonds, 2, "Price", "98\n99-16+")
  tab.click("Sort by maturity")
  expect trades(tab) == ["Sell 880,000", "None", "Sell 910,000"]

  tab.click(cell(:bonds, 2, "Status"))
  for key in ["right", "enter"] { tab.press(key) }
  expect tab.is_checked("Hedge with the 6% 15 Jan 2028")
  tab.click("Undo")
  expect not tab.is_checked("Hedge with the 6% 15 Jan 2028")
}

test "a bond that matures tomorrow at a price of 2 or 3 has no risk, and doesn't turn the hedge" {
  var sheet = sheet_in_lots()
  price = each("2", "3")
  sheet.bonds[0] = bond_row("2027-01-16", "0", price)
  sheet.bonds[2].is_marked = true
  tab = open_sheet(sheet)
  expect listed(tab) == ["1 trade", "Sell 1,090,000 of the 4% 31 Aug 2029"]
  expect column(tab, :offsets, "If its yield rises 1 bp")[0] == "0.00"
    and column(tab, :bonds, "Status")[0] == "Doubtful"
  if price == "2" {
    expect column(tab, :offsets, "If its yield rises 1 bp") == ["0.00", "−56.67", "−211.42"]
    expect totals(tab)[0] == "−268.09" and totals(tab)[2] == "−0.87"
  }
}
