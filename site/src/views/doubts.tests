import test_tabs { BrowserTab, css, open_tab }
import ../desk { cell, column, desk_sheet, enter, key_in, open_sheet, paste_at }
import ../rules/example { example_sheet }
import ../rules/samples { bond_row, day }
import ../rules/sheet { BondRow }

with test_tabs

const all_clear = "No kink in the forward rates is over 50 bp."

// The third forward rate goes up to 5.539%, between neighbors of 4.030% and 3.486%.
fn open_with_typo() -> BrowserTab {
  tab = open_sheet(desk_sheet())
  expect tab.is_visible(all_clear)
  enter(tab, cell(:bonds, 3, "Price"), "97.5")
  tab
}

test "a mistyped price is pointed out in the list, the grid and the chart" {
  tab = open_with_typo()
  expect tab.texts(css("#doubts p")) == [
    "The 4% 31 Aug 2029 puts a kink of 151 bp in the curve."
      + " It's quoted at 97.500, and the other bonds suggest about 99.293.",
  ]
  expect column(tab, :bonds, "Status")
    == ["In curve", "In curve", "Doubtful", "In curve", "In curve", ""]
  expect tab.texts(css(".flag")) == ["4% 31 Aug 2029?"]
  expect tab.attribute(css(".flagged"), "cx") == "51.02%"

  // It's only doubted, so the curve still reprices it.
  expect tab.texts(cell(:bonds, 3, "Repriced")) == ["97.5000"]
}

test "going to the quote lets it be retyped at once" {
  tab = open_with_typo()
  tab.click("Go to the quote for the 4% 31 Aug 2029")
  key_in(tab, "99.5\n")
  expect tab.texts(cell(:bonds, 3, "Price")) == ["99.5000"] and tab.is_visible(all_clear)
}

test "leaving the quote out smooths the curve" {
  tab = open_with_typo()
  tab.click("Leave out the 4% 31 Aug 2029")
  expect column(tab, :bonds, "Forward") == ["4.074%", "4.030%", "", "4.348%", "4.767%", ""]
  expect tab.is_visible(all_clear) and tab.count(css(".flagged")) == 0
}

fn warnings(tab: BrowserTab) -> List<Text> { tab.texts(css(".doubt p")) }

fn check_both(other: Str) -> Text {
  " The prices can't tell whether it or the {other} is wrong, so check both."
}

test "a warning about one of the two longest bonds names the other too" {
  tab = open_tab("/")
  [short] = warnings(tab) else panic("there's one warning")
  expect short.starts_with("The 4.25% 30 Apr 2031 puts")
    and short.bytes.count(byte => byte == '%') == 1

  enter(tab, cell(:bonds, 7, "Price"), "101.98")
  enter(tab, cell(:bonds, 12, "Price"), "105.27")
  [twenty] = warnings(tab) else panic("there's one warning")
  expect twenty.starts_with("The 3% 15 Apr 2047 puts a kink of 81 bp")
  expect twenty.ends_with(check_both("4.75% 15 Apr 2057"))
  expect column(tab, :bonds, "Status")[10..12] == ["Doubtful", "In curve"]

  enter(tab, cell(:bonds, 11, "Price"), "81.07\n102.27")
  [thirty] = warnings(tab) else panic("there's one warning")
  expect thirty.starts_with("The 4.75% 15 Apr 2057 puts a kink of 53 bp")
  expect thirty.ends_with(check_both("3% 15 Apr 2047"))
}

test "whichever of the two longest bonds is mistyped, the warning names it" {
  set_time_limit(120s)
  (row, name, meant) = each((2, "4.75% 15 Apr 2057", 102.27), (3, "3% 15 Apr 2047", 80.07))

  // The longest in the curve are neither the last rows nor the longest that are typed.
  var sheet = example_sheet(day("2027-03-01"))
  sheet.bonds[6] = bond_row("2031-04-30", "4.25", "101.98")
  sheet.bonds.push(BondRow { ..bond_row("2077-04-15", "4", "90"), is_included: false })
  sheet.bonds.reverse()
  tab = open_sheet(sheet)

  for error in [-9.0, -6.0, -4.0, 3.0, 4.0, 6.0, 9.0] {
    paste_at(tab, :bonds, row, "Price", (meant + error).to_fixed(2))
    expect warnings(tab).any(warning => warning.contains(name))
  }
}
