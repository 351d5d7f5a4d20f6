import test_tabs { BrowserTab, css, open_tab }
import ./desk { desk_sheet, enter, expected, open_sheet, small_sheet }

test "any sheet that can be saved can be worked through to its offsets" (sheet: Sheet) {
  expect as_csv(sheet).contains("Face value to buy")
}

test "each line has its own bond's figures when the rows aren't in the curve's order" {
  var sheet = desk_sheet()
  in_order = as_csv(sheet).lines()
  sheet.bonds.reverse()
  reversed = as_csv(sheet).lines()

  // The five bonds come after the settlement, a blank line and their headings.
  expect reversed[3..8] == in_order[3..8].reversed() and reversed[8..] == in_order[8..]
}

// Downloads the CSV, and returns the lines under the heading that begins with `first_column`.
fn downloaded(tab: BrowserTab, first_column: Str) -> List<Text> {
  tab.click("Sheet")
  tab.click("Download as CSV")
  file = tab.downloads().last() else panic("there's a file")
  lines = file.text().replace("\"", "").lines()
  heading = lines.find_where(line => line.starts_with("{first_column},")) else panic("it's there")
  below = lines[heading + 1..]
  below[..below.find("") else below.size].map(line => Text(line))
}

fn last_cell(line: Str) -> Text { line.cut_last(',').1 else "" }

test "a value after the last bond is marked in the total and in the CSV" with test_tabs {
  tab = open_sheet(small_sheet())
  expect tab.texts(css(".total")) == ["*1,410,826.75"]
  expect tab.is_visible("* Includes 1 payment after the last bond.")
  expect downloaded(tab, "Payment") == [
    "Loan,2028-01-15,1030000,989100.00,",
    "Lease,2031-02-15,500000,421726.75,After the last bond",
  ]

  enter(tab, desk.cell(expected, 2, 2), "2029-08-31")
  expect not tab.screen().contains("*") and downloaded(tab, "Payment").map(last_cell) == ["", ""]

  enter(tab, desk.cell(expected, 2, 2), "2027-01-14")
  expect downloaded(tab, "Payment")[1] == "Lease,2027-01-14,500000,,Before settlement"
}

test "the example's CSV marks its doubtful bond" with test_tabs {
  lines = downloaded(open_tab("/"), "Maturity")
  expect lines[6].starts_with("2031-04-30,")
  expect lines.map(last_cell)
    == List.filled_by(12, i => Text(if i == 6 { "Doubtful" } else { "In curve" }))
}
