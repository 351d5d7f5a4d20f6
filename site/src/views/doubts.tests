import test_tabs { BrowserTab, css }
import ../desk { bonds, cell, column, desk_sheet, enter, key_in, open_sheet }

with test_tabs

const all_clear = "No kink in the forward rates is over 50 bp."

// The third forward rate goes up to 5.539%, between neighbors of 4.030% and 3.486%.
fn open_with_typo() -> BrowserTab {
  tab = open_sheet(desk_sheet())
  expect tab.is_visible(all_clear)
  enter(tab, cell(bonds, 3, 4), "97.5")
  tab
}

test "a mistyped price is pointed out in the list, the grid and the chart" {
  tab = open_with_typo()
  expect tab.texts(css("#doubts p")) == [
    "The 4% 31 Aug 2029 puts a 151 bp kink in the curve."
      + " It's quoted at 97.500, and the other bonds suggest about 99.293.",
  ]
  expect column(tab, bonds, 8) == ["In curve", "In curve", "Doubtful", "In curve", "In curve", ""]
  expect tab.texts(css(".flag")) == ["4% 31 Aug 2029?"]
  expect tab.attribute(css(".flagged"), "cx") == "51.02%"

  // It's only doubted, so the curve still reprices it.
  expect tab.texts(cell(bonds, 3, 7)) == ["97.5000"]
}

test "going to the quote lets it be retyped at once" {
  tab = open_with_typo()
  tab.click("Go to the quote for the 4% 31 Aug 2029")
  key_in(tab, "99.5\n")
  expect tab.texts(cell(bonds, 3, 4)) == ["99.5000"] and tab.is_visible(all_clear)
}

test "leaving the quote out smooths the curve" {
  tab = open_with_typo()
  tab.click("Leave out the 4% 31 Aug 2029")
  expect column(tab, bonds, 6) == ["4.074%", "4.030%", "", "4.348%", "4.767%", ""]
  expect tab.is_visible(all_clear) and tab.count(css(".flagged")) == 0
}
