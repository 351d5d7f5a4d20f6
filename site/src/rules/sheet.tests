import ./samples { bond_row, day, holding_row, payment_row }

test "rows are added as they're typed in, and go when the last is emptied" {
  var sheet = Sheet { settlement: day("2027-01-15") }
  sheet.put_bond(2, bond_row("", "4", ""))
  expect sheet.bonds == [BondRow {}, BondRow {}, bond_row("", "4", "")]
  sheet.put_bond(2, BondRow {})
  expect sheet.bonds == []
}

test "payments are added and dropped in the same way" {
  var sheet = Sheet { settlement: day("2027-01-15") }
  sheet.put_payment(1, payment_row("", "", "5"))
  expect sheet.payments == [PaymentRow {}, payment_row("", "", "5")]
  sheet.put_payment(1, PaymentRow {})
  expect sheet.payments == []
}

test "and so are holdings" {
  var sheet = Sheet { settlement: day("2027-01-15") }
  sheet.put_holding(1, holding_row("", "", "5"))
  expect sheet.holdings == [HoldingRow {}, holding_row("", "", "5")]
  sheet.put_holding(1, HoldingRow {})
  expect sheet.holdings == []
}

test "sorting keeps ties in order, drops blank rows and puts undated ones last" {
  (undated, long) = (bond_row("", "1", ""), bond_row("2030-01-15", "2", "99"))
  (first, second) = (bond_row("2028-01-15", "9", "99"), bond_row("2028-01-15", "3", "98"))
  var sheet = Sheet { settlement: day("2027-01-15") }
  sheet.bonds = [undated, long, first, BondRow {}, second]
  sheet.sort_bonds()
  expect sheet.bonds == [first, second, long, undated]
}

test "a sheet reads back as it was saved" (sheet: Sheet) {
  expect json.try_decode<Sheet>(json.encode(sheet)) == sheet
}

test "a date stays as it is when another cell of its row changes, whatever the settlement" {
  var sheet = Sheet { settlement: day("2127-01-15"), bonds: [bond_row("2030-01-15", "2", "99")] }
  sheet.put_bond(0, bond_row("2030-01-15", "2", "98"))
  expect sheet.bonds == [bond_row("2030-01-15", "2", "98")]
}
