import test_tabs { BrowserTab, css }
import ../desk {
  bonds, cell, column, enter, listed, long_sheet, marked_sheet, open_sheet, paste_at, set_lot,
  small_sheet,
}

with test_tabs

fn trades(tab: BrowserTab) -> List<Text> { column(tab, "#offsets", 5) }

const lot_refusal =
  "The lot wasn't changed. It must be a whole number from 1 to 100 million, such as 10,000 or 1m."

test "trades are in whole lots, and the lot is saved and undone with the sheet" {
  tab = open_sheet(small_sheet())
  set_lot(tab, "100,000")
  expect trades(tab) == ["None", "Sell 600,000", "Sell 900,000"]
  set_lot(tab, "10k")
  expect tab.value("Lot") == "10,000"
  tab.click("Undo")
  expect tab.value("Lot") == "100,000"
  tab.reload()
  expect trades(tab) == ["None", "Sell 600,000", "Sell 900,000"]

  for label in ["Sheet", "Start a blank sheet"] { tab.click(label) }
  expect tab.value("Lot") == "100,000"
  for label in ["Sheet", "Load the example"] { tab.click(label) }
  expect tab.value("Lot") == "1"
}

test "a lot that isn't a whole number from 1 to 100 million isn't taken" {
  tab = open_sheet(small_sheet())
  for text in ["0", "2.5", "100,000,001", ""] {
    set_lot(tab, text)
    expect tab.is_visible(lot_refusal) and tab.value("Lot") == "1" and tab.is_disabled("Undo")
  }

  tab.click("Remove payment 2")
  expect not tab.is_visible(lot_refusal)
}

test "only the marked bonds are traded, for everything or for the selected payment" {
  tab = open_sheet(small_sheet())
  for name in ["0% 15 Jul 2027", "4% 31 Aug 2029"] { tab.click("Hedge with the {name}") }
  expect trades(tab) == ["Sell 877,423", "None", "Sell 910,118"]
  set_lot(tab, "10000")
  tab.reload()
  expect trades(tab) == ["Sell 880,000", "None", "Sell 910,000"]
  tab.click("Selected payment")
  expect trades(tab) == ["Sell 1,530,000", "None", "Sell 90,000"]

  tab.click("Payments and holdings")
  for name in ["0% 15 Jul 2027", "6% 15 Jan 2028", "4% 31 Aug 2029"] {
    tab.click("Hedge with the {name}")
  }

  expect trades(tab) == ["None", "Sell 2,700,000", "None"]
}

const zero_is_untraded = "Marked, but not traded while outside the curve: the 0% 15 Jul 2027."

test "a marked bond outside the curve is named, and if it's the only one nothing is traded" {
  tab = open_sheet(marked_sheet())
  expect tab.texts(css(".untraded")) == []
  tab.click("Use the 0% 15 Jul 2027")
  expect tab.texts(css(".untraded")) == [zero_is_untraded]
  expect trades(tab) == ["None", "Sell 1,080,000"]

  tab.click("Hedge with the 4% 31 Aug 2029")
  expect trades(tab) == ["None", "None"]
  expect tab.texts(css(".untraded"))
    == ["{zero_is_untraded} That leaves no bond to hedge with, so there are no trades."]
}

test "a marked row with no name is known by its place" {
  tab = open_sheet(marked_sheet())
  enter(tab, cell(bonds, 4, 2), "2035-01-15")
  tab.click("Hedge with the unfinished bond")
  expect tab.texts(css(".untraded"))
    == ["Marked, but not traded while outside the curve: the unfinished bond in row 4."]
}

test "a mark stays with its row through edits and sorting, and is undone, by mouse or by Enter" {
  var sheet = marked_sheet()
  sheet.bonds.swap(0, 1)
  tab = open_sheet(sheet)
  paste_at(tab, bonds, 2, 4, "97\n99")
  paste_at(tab, bonds, 2, 4, "98\n99-16+")
  tab.click("Sort by maturity")
  expect trades(tab) == ["Sell 880,000", "None", "Sell 910,000"]

  tab.click(cell(bonds, 2, 8))
  for key in ["right", "enter"] { tab.press(key) }
  expect tab.is_checked("Hedge with the 6% 15 Jan 2028")
  tab.click("Undo")
  expect not tab.is_checked("Hedge with the 6% 15 Jan 2028")
}

test "the trades are listed by themselves, with their count" {
  tab = open_sheet(marked_sheet())
  expect listed(tab)
    == ["2 trades", "Sell 880,000 of the 0% 15 Jul 2027", "Sell 910,000 of the 4% 31 Aug 2029"]
  tab.click("Selected payment")
  tab.click("Hedge with the 4% 31 Aug 2029")
  expect listed(tab) == ["1 trade for the selected payment", "Sell 2,020,000 of the 0% 15 Jul 2027"]
  expect listed(open_sheet(desk.empty_sheet())) == ["No trades"]
}

test "a listed trade in a doubtful bond is marked" {
  tab = open_sheet(desk.desk_sheet())
  enter(tab, cell(bonds, 3, 4), "97.5")
  expect listed(tab).map(trade => trade.ends_with("Doubtful")).find(true) == 3
}

test "every one of 39 trades can be read, on a phone too" {
  tab = open_sheet(long_sheet(39))
  tab.resize(each(390, 1440), 800)
  expect listed(tab)[0] == "39 trades" and listed(tab).size == 40
  expect listed(tab)[39] == "Sell 37,254,902 of the 4% 15 Aug 2046"

  panel = tab.bounding_box(css("#trades"))
  for box in tab.bounding_boxes(css("#trades li")) {
    expect box.y + box.height <= panel.y + panel.height
      and box.x + box.width <= panel.x + panel.width
  }
}
