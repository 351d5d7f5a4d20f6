// Carries the curve's claims from a list of bonds back to the rows that they were typed in.
part of quotes

// The bonds of the ticked rows among the first `count`.
spec fn ticked_above(sheet: Sheet, count: Int) -> [Bond] {
  require 0 <= count <= sheet.bonds.size
  decreases count

  if count == 0 { return [] }
  ticked_above(sheet, count - 1) + ticked_at(sheet, count - 1)
}

spec fn ticked_at(sheet: Sheet, position: Int) -> [Bond] {
  require 0 <= position < sheet.bonds.size

  if sheet.bonds[position].is_included and bond_at(sheet, position) is some(bond) {
    [bond]
  } else {
    []
  }
}

proof fn ticked_bonds_are_their_rows(sheet: Sheet, count: Int) {
  require 0 <= count <= sheet.bonds.size

  claim every bond in ticked_above(sheet, count) { identical(bond_at(sheet, bond.id), some(bond)) }
  claim every bond in ticked_above(sheet, count) {
    0 <= bond.id < count and sheet.bonds[bond.id].is_included
  }

  if count > 0 { ticked_bonds_are_their_rows(sheet, count - 1) }
}

proof fn ticked_bonds_keep_their_order(sheet: Sheet, few: Int, many: Int) {
  require 0 <= few <= many <= sheet.bonds.size

  spec (short, long) = (ticked_above(sheet, few), ticked_above(sheet, many))

  claim short.size <= long.size and identical(short, long[..short.size])

  if few < many { ticked_bonds_keep_their_order(sheet, few, many - 1) }
}

proof fn short_bonds_are_the_same(a: Sheet, b: Sheet, changed: Int, limit: Int, count: Int) {
  require differ_only_in_row(a, b, changed), 0 <= count <= a.bonds.size
  require matures_after(a, changed, limit), matures_after(b, changed, limit)

  claim identical(
    ticked_above(a, count).filter(bond => bond.maturity_day <= limit),
    ticked_above(b, count).filter(bond => bond.maturity_day <= limit),
  )

  if count > 0 { short_bonds_are_the_same(a, b, changed, limit, count - 1) }
}
