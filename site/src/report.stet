// The worksheet as a CSV file, for a spreadsheet: the bonds, the payments, the offsets, the lot,
// the smallest trade and the holdings in turn.
import csv
import ./figures
import ./remarks
import ./rules/curve { Curve }
import ./rules/holdings
import ./rules/kinks
import ./rules/offsets { Offset }
import ./rules/payments
import ./rules/portfolio { Portfolio }
import ./rules/sheet { Sheet }
import ./valuation { Valuation }

type Rows = List<List<Text>>

pub fn as_csv(sheet: Sheet) -> Text {
  portfolio = Portfolio(sheet)
  curve = portfolio.risk.curve
  var out = csv.Writer.for_people(',')
  out.write_row(["Settlement", "{sheet.settlement}"])
  blocks: List<Rows> = [
    bond_rows(sheet, curve),
    payment_rows(sheet, curve),
    offset_rows(sheet, portfolio.offsets()),
    [["Lot", "{sheet.lot}"], ["Smallest trade", "{sheet.smallest_trade}"]],
    holding_rows(sheet, curve),
  ]
  for block in blocks {
    out.write_row([""])
    for row in block { out.write_row(row) }
  }

  // Without the byte-order mark, Excel misreads accents in a payment's name.
  "\u{feff}{out.take_text()}"
}

fn bond_rows(sheet: Sheet, curve: Curve) -> Rows {
  doubts = kinks.doubts_of(sheet, curve)
  var rows: Rows = [
    ["Maturity", "Coupon %", "Price", "Discount", "Zero %", "Forward %", "Status", "Hedge"],
  ]
  for position, row in sheet.bonds {
    var cells: List<Text> = [cell(row.maturity), cell(row.coupon), cell(row.price), "", "", ""]
    if curve.position_of(position) is some(step) {
      day = curve.segments[step].end_day()
      cells[3] = plain(curve.discount(day), 8)
      cells[4] = plain(100.0 * curve.zero_rate(day), 4)
      cells[5] = plain(100.0 * curve.forward_rate(day), 4)
    }

    cells.push(remarks.bond_status(sheet, curve, doubts, position))
    cells.push(if row.is_marked { "Marked" } else { "" })
    rows.push(cells)
  }

  rows
}

fn payment_rows(sheet: Sheet, curve: Curve) -> Rows {
  var rows: Rows = [["Payment", "Date", "Amount", "Worth today", "Note"]]
  for row in sheet.payments {
    valued = valuation.of_payment(payments.outlook_of(row, sheet.settlement, curve), curve)
    rows.push([row.label, cell(row.date), cell(row.amount), worth_cell(valued), valued.note])
  }

  rows
}

fn offset_rows(sheet: Sheet, offsets: [Offset]) -> Rows {
  var rows: Rows = [
    ["Bond", "If its price rises 1", "If its yield rises 1 bp", "Face value to buy", "Risk left"],
  ]
  for offset in offsets {
    name = figures.bond_name(sheet.bonds[offset.bond.id])
    (per_point, per_basis_point) = (plain(offset.per_point, 2), plain(offset.per_basis_point, 2))
    (trade, risk_left) = (plain(offset.face_amount(), 0), plain(offset.risk_left, 2))
    rows.push([name, per_point, per_basis_point, trade, risk_left])
  }

  rows
}

fn holding_rows(sheet: Sheet, curve: Curve) -> Rows {
  var rows: Rows = [["Holding's maturity", "Coupon %", "Face value", "Worth today", "Note"]]
  for row in sheet.holdings {
    valued = valuation.of_holding(holdings.outlook_of(row, sheet, curve), curve)
    (maturity, coupon) = (cell(row.maturity), cell(row.coupon))
    rows.push([maturity, coupon, cell(row.face_value), worth_cell(valued), valued.note])
  }

  rows
}

fn worth_cell(valued: Valuation) -> Text { valued.worth.map(worth => plain(worth, 2)) else "" }

fn cell<T: Shown>(value: T?) -> Text {
  if value is some(held) { "{held}" } else { "" }
}

// A spreadsheet reads neither the page's long minus nor, in every language, its commas.
fn plain(value: F64, places: Int) -> Text {
  figures.number(value, places).replace(",", "").replace("−", "-")
}
