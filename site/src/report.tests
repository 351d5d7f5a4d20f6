import test_tabs { css, open_tab }
import ./desk {
  column, desk_sheet, downloaded, enter, marked_sheet, open_sheet, set_smallest_trade,
  sheet_in_lots, small_sheet, trades,
}
import ./rules/samples { bond_row, holding_row, payment_row }
import ./rules/sheet { BondRow, KinkLimit, PaymentRow }

test "any sheet that can be saved can be worked through to its offsets" (sheet: Sheet) {
  expect as_csv(sheet).contains("Face value to buy")
}

test "each line has its own bond's figures when the rows aren't in the curve's order" {
  var sheet = desk_sheet()
  in_order = as_csv(sheet).lines()
  sheet.bonds.reverse()
  reversed = as_csv(sheet).lines()

  // The five bonds come after the settlement, a blank line and their headings.
  expect reversed[3..8] == in_order[3..8].reversed() and reversed[8..] == in_order[8..]
}

fn last_cell(line: Str) -> Text { line.cut_last(',').1 else "" }

// A bond's status comes just before its mark.
fn status_cell(line: Str) -> Text { last_cell(line.cut_last(',').0) }

test "a value after the last bond is marked in the total and in the CSV" with test_tabs {
  tab = open_sheet(small_sheet())
  expect tab.texts(css(".total")) == ["*1,410,826.75"]
  expect tab.is_visible("* Includes 1 payment after the last bond.")
  expect downloaded(tab, "Payment") == [
    "Loan,2028-01-15,1030000,989100.00,",
    "Lease,2031-02-15,500000,421726.75,After the last bond",
  ]

  enter(tab, desk.cell(:payments, 2, "Date"), "2029-08-31")
  expect not tab.screen().contains("*") and downloaded(tab, "Payment").map(last_cell) == ["", ""]

  enter(tab, desk.cell(:payments, 2, "Date"), "2027-01-14")
  expect downloaded(tab, "Payment")[1] == "Lease,2027-01-14,500000,,Before settlement"
}

test "the example's CSV marks its doubtful bond" with test_tabs {
  lines = downloaded(open_tab("/"), "Maturity")
  expect lines[6].starts_with("2031-04-30,")
  expect lines.map(status_cell)
    == List.filled_by(12, i => Text(if i == 6 { "Doubtful" } else { "In curve" }))
}

// A bond of every status, and payments on either side of settlement and of the last bond.
fn sheet_of_all_sorts(kink_limit_bp: KinkLimit) -> Sheet {
  var sheet = Sheet { ..desk_sheet(), kink_limit_bp }
  sheet.bonds[2] = bond_row("2029-08-31", "4", "97.5")
  sheet.bonds.reverse()
  sheet.bonds += [
    BondRow {},
    bond_row("2030-01-15", "", ""),
    bond_row("2027-01-15", "2", "100"),
    bond_row("2028-01-15", "0", "96"),
    bond_row("2040-01-15", "9", "9.5"),
    BondRow { ..bond_row("2045-01-15", "4", "90"), is_included: false },
  ]
  sheet.payments = [PaymentRow {}, payment_row("Fee", "2040-01-01", "")]
  for date in ["2027-01-14", "2027-01-15", "2037-02-15", "2037-02-16", "2199-12-31"] {
    sheet.payments.push(payment_row("", date, "-1m"))
  }

  sheet
}

test "the CSV and the total agree with the grids on every status and every star" with test_tabs {
  set_time_limit(120s)
  tab = open_sheet(
    each(
      sheet_of_all_sorts(50),
      sheet_of_all_sorts(200),
      Sheet { ..sheet_of_all_sorts(50), bonds: [bond_row("2028-01-15", "0", "200")] },
      Sheet { ..sheet_of_all_sorts(50), bonds: [] },
    )
  )

  // Each grid ends with a spare row, which the file hasn't.
  expect downloaded(tab, "Maturity").map(status_cell) + [""] == column(tab, :bonds, "Status")

  (values, reasons) = (column(tab, :payments, "Worth today"), column(tab, :payments, "Driven by"))
  notes = List.filled_by(values.size, row => Text(match values[row].bytes {
    [] => reasons[row]
    ['*', ..] => "After the last bond"
    else => ""
  }))

  expect downloaded(tab, "Payment").map(last_cell) + [""] == notes

  stars = values.count(value => value.starts_with("*"))
  expect tab.texts(css(".total")).any(total => total.starts_with("*")) == (stars > 0)
  expect tab.is_visible("* Includes {stars.with_noun("payment", "payments")} after the last bond.")
    == (stars > 0)
}

test "the CSV has the marks, the lot, the page's trades and the risk left" with test_tabs {
  tab = open_sheet(marked_sheet())
  expect downloaded(tab, "Maturity").map(last_cell) == ["Marked", "", "Marked"]
  expect downloaded(tab, "Bond").map(line => line.split(',').list()[2..].join(" "))
    == ["1.65 -880000 43.91", "-57.34 0 -57.34", "-209.55 -910000 13.53"]
  expect as_csv(marked_sheet()).replace("\"", "").lines().has("Lot,10000")
}

test "the CSV gives 0 for a skipped trade, and the smallest trade after the lot" with test_tabs {
  tab = open_sheet(sheet_in_lots())
  set_smallest_trade(tab, "50k")
  expect downloaded(tab, "Bond").map(line => line.split(',').list()[3..].join(" "))
    == ["0 1.65", "-580000 -0.30", "-850000 -1.18"]
  expect downloaded(tab, "Lot") == ["Smallest trade,50000"]
}

test "the CSV has a small trade that's needed" with test_tabs {
  tab = open_sheet(Sheet { ..sheet_in_lots(), smallest_trade: 600_000 })
  expect downloaded(tab, "Bond").map(line => Text(line.split(',').list()[3]))
    == ["0", "-580000", "-850000"]
}

test "the CSV has every holding, and its trades allow for those that are counted" with test_tabs {
  var sheet = marked_sheet()
  sheet.holdings = [
    holding_row("2029-08-31", "4", "-300k"),
    holding_row("2030-05-15", "3", "200k"),
    holding_row("2027-01-15", "5", "1m"),
    holding_row("2029-01-15", "", "0.25"),
  ]
  tab = open_sheet(sheet)
  expect downloaded(tab, "Holding's maturity") == [
    "2029-08-31,4,-300000,-303088.31,",
    "2030-05-15,3,200000,193622.38,After the last bond",
    "2027-01-15,5,1000000,,Matured",
    "2029-01-15,,0.25,,Unfinished",
  ]

  on_page =
    trades(tab).map(trade => trade.replace("Sell ", "-").replace("None", "0").replace(",", ""))
  expect downloaded(tab, "Bond").map(line => Text(line.split(',').list()[3])) == on_page
}
