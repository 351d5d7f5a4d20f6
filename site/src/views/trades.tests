import test_tabs { css }
import ../desk {
  cell, desk_sheet, empty_sheet, enter, listed, long_sheet, marked_sheet, open_sheet,
}

with test_tabs

test "the trades are listed by themselves, with their count" {
  tab = open_sheet(marked_sheet())
  expect listed(tab)
    == ["2 trades", "Sell 880,000 of the 0% 15 Jul 2027", "Sell 910,000 of the 4% 31 Aug 2029"]
  tab.click("Selected payment")
  tab.click("Hedge with the 4% 31 Aug 2029")
  expect listed(tab) == ["1 trade for the selected payment", "Sell 2,020,000 of the 0% 15 Jul 2027"]
  expect listed(open_sheet(empty_sheet())) == ["No trades"]
}

test "a listed trade in a doubtful bond is marked" {
  tab = open_sheet(desk_sheet())
  enter(tab, cell(:bonds, 3, "Price"), "97.5")
  expect listed(tab).map(trade => trade.ends_with("Doubtful")).find(true) == 3
}

test "every one of 39 trades can be read, on a phone too" {
  tab = open_sheet(long_sheet(39))
  tab.resize(each(390, 1440), 800)
  expect listed(tab)[0] == "39 trades" and listed(tab).size == 40
  expect listed(tab)[39] == "Sell 37,254,902 of the 4% 15 Aug 2046"

  panel = tab.bounding_box(css("#trades"))
  for box in tab.bounding_boxes(css("#trades li")) {
    expect box.y + box.height <= panel.y + panel.height
      and box.x + box.width <= panel.x + panel.width
  }
}
