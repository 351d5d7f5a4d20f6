import ./desk { desk_sheet }

test "any sheet that can be saved can be worked through to its offsets" (sheet: Sheet) {
  expect as_csv(sheet).contains("Face value to buy")
}

test "each line has its own bond's figures when the rows aren't in the curve's order" {
  var sheet = desk_sheet()
  in_order = as_csv(sheet).lines()
  sheet.bonds.reverse()
  reversed = as_csv(sheet).lines()

  // The five bonds come after the settlement, a blank line and their headings.
  expect reversed[3..8] == in_order[3..8].reversed() and reversed[8..] == in_order[8..]
}
