// Carries the curve's claims from a list of bonds back to the rows that they were typed in.
part of quotes

// The bonds of the ticked rows among the first `count`.
spec fn ticked_above(sheet: Sheet, count: Int) -> [Bond] {
  require 0 <= count <= sheet.bonds.size
  decreases count

  if count == 0 { return [] }
  ticked_above(sheet, count - 1) + ticked_at(sheet, count - 1)
}

spec fn ticked_at(sheet: Sheet, position: Int) -> [Bond] {
  require 0 <= position < sheet.bonds.size

  if sheet.bonds[position].is_included and bond_at(sheet, position) is some(bond) {
    [bond]
  } else {
    []
  }
}

proof fn ticked_bonds_are_their_rows(sheet: Sheet, count: Int) {
  require 0 <= count <= sheet.bonds.size

  claim every bond in ticked_above(sheet, count) { identical(bond_at(sheet, bond.id), some(bond)) }
  claim every bond in ticked_above(sheet, count) {
    0 <= bond.id < count and sheet.bonds[bond.id].is_included
  }

  if count > 0 { ticked_bonds_are_their_rows(sheet, count - 1) }
}

proof fn ticked_bonds_keep_their_order(sheet: Sheet, few: Int, many: Int) {
  require 0 <= few <= many <= sheet.bonds.size

  spec (short, long) = (ticked_above(sheet, few), ticked_above(sheet, many))

  claim short.size <= long.size and identical(short, long[..short.size])

  if few < many { ticked_bonds_keep_their_order(sheet, few, many - 1) }
}

// The bond in a row, with no id, or nothing if the row has no bond.
spec fn bond_in(row: BondRow, settlement: Day, convention: Convention) -> [Bond] {
  (some(maturity), some(coupon), some(price)) = (row.maturity, row.coupon, row.price) else return []
  if maturity <= settlement { return [] }
  quote = Quote {
    id: 0,
    maturity,
    coupon_percent: F64(coupon.percent),
    clean_price: F64(price.points),
  }

  [Bond(quote, settlement, convention)]
}

spec fn bonds_in(rows: [BondRow], settlement: Day, convention: Convention) -> [Bond] {
  rows.flat_map(row => bond_in(row, settlement, convention))
}

proof fn a_row_has_one_day(sheet: Sheet, position: Int, day: Int) {
  require 0 <= position < sheet.bonds.size

  spec row = sheet.bonds[position]

  claim identical(
    quoted_for(ticked_at(sheet, position), day),
    if row.is_ticked_for(sheet.settlement, day) {
      bond_in(row, sheet.settlement, sheet.convention)
    } else {
      []
    },
  )
}

proof fn bonds_of_a_day_are_its_rows(sheet: Sheet, day: Int, count: Int) {
  require 0 <= count <= sheet.bonds.size

  spec rows = sheet.bonds[..count].filter(row => row.is_ticked_for(sheet.settlement, day))

  claim identical(
    quoted_for(ticked_above(sheet, count), day),
    bonds_in(rows, sheet.settlement, sheet.convention),
  )

  if count > 0 {
    bonds_of_a_day_are_its_rows(sheet, day, count - 1)
    a_row_has_one_day(sheet, count - 1, day)
  }
}

proof fn short_rows_are_the_same(a: Sheet, b: Sheet, changed: Int, day: Int, count: Int) {
  require differ_only_in_row(a, b, changed), 0 <= count <= a.bonds.size
  require a.matures_after(changed, day), b.matures_after(changed, day)

  claim identical(
    a.bonds[..count].filter(row => row.is_ticked_for(a.settlement, day)),
    b.bonds[..count].filter(row => row.is_ticked_for(b.settlement, day)),
  )

  if count > 0 { short_rows_are_the_same(a, b, changed, day, count - 1) }
}
