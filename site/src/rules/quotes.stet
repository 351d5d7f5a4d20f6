// From the rows of the bond grid to the curve, and back to what became of each row.
import ./bond { Bond, Quote, has_terms }
import ./curve { Curve, quoted_for }
import ./schedule { Convention, Day }
import ./sheet { BondRow, Sheet, agree_through, differ_only_in_hedge }

part quotes_proofs

// `same_maturity` has the position of the row that's in the curve instead.
pub type Standing =
  | blank
  | unfinished
  | matured
  | unticked
  | same_maturity(Int)
  | no_rate
  | in_curve

// The bond in a row, if the row is filled in and the bond is still to mature. Its id is `position`.
pub fn bond_at(sheet: Sheet, position: Int) -> Bond? {
  claim match (result, typed_quote(sheet, position)) {
    (some(made), some(typed)) => has_terms(made, typed, sheet.settlement, sheet.convention)
    (none, none) => true
    else => false
  }

  row = try sheet.bonds.get(position)
  (maturity, coupon, price) = (try row.maturity, try row.coupon, try row.price)
  if maturity <= sheet.settlement { return none }

  quote = Quote {
    id: position,
    maturity,
    coupon_percent: F64(coupon.percent),
    clean_price: F64(price.points),
  }

  Bond(quote, sheet.settlement, sheet.convention)
}

// What a row says, if it has all three entries and matures after settlement.
pub spec fn typed_quote(sheet: Sheet, position: Int) -> Quote? {
  match sheet.bonds.get(position) {
    some(BondRow { maturity: some(maturity), coupon: some(coupon), price: some(price), .. })
      if maturity > sheet.settlement => Quote {
        id: position,
        maturity,
        coupon_percent: F64(coupon.percent),
        clean_price: F64(price.points),
      }
    else => none
  }
}

pub fn curve_of(sheet: Sheet) -> Curve { Curve(ticked_bonds(sheet)) }

fn ticked_bonds(sheet: Sheet) -> List<Bond> {
  claim identical(result, ticked_above(sheet, sheet.bonds.size))

  var bonds = List<Bond>()
  for position, row in sheet.bonds {
    if row.is_included and bond_at(sheet, position) is some(bond) { bonds.push(bond) }
  }

  bonds
}

// `built` is the sheet's own curve.
pub fn standing_of(sheet: Sheet, built: Curve, position: Int) -> Standing {
  spec typed = sheet.bonds.get(position) else BondRow {}
  spec entries = [typed.maturity is not none, typed.coupon is not none, typed.price is not none]

  claim (result is :blank) == not entries.has(true)
  claim (result is :matured) == (typed.maturity is some(date) and date <= sheet.settlement)
  claim if result is :unfinished { entries.has(false) }
  claim if result is :unticked { not typed.is_included }

  row = sheet.bonds.get(position) else return :blank
  if row.is_blank() { return :blank }
  if row.maturity is some(maturity) and maturity <= sheet.settlement { return :matured }
  bond = bond_at(sheet, position) else return :unfinished
  if not row.is_included { return :unticked }
  if built.position_of(position) is not none { return :in_curve }

  rival = built.segments
    .find_where(segment => segment.end_day() == bond.maturity_day)
    .map(at => built.segments[at].bond.id)
  if rival is some(other) and other < position { :same_maturity(other) } else { :no_rate }
}

// A row that's said to be in the curve is ticked. What its typed coupon and maturity pay, valued at
// the curve's discount factors, gives back its typed price to five more places than the page shows.
pub proof fn included_rows_are_repriced(sheet: Sheet, position: Int) {
  require standing_of(sheet, curve_of(sheet), position) is :in_curve

  spec built = curve_of(sheet)

  claim sheet.bonds.get(position) is some(row) and row.is_included
  claim sheet.bonds[position].price is some(price)
    and bond_at(sheet, position) is some(bond)
    and (built.clean_price(bond) - F64(price.points)).abs() <= 1e-9
  claim typed_quote(sheet, position) is some(typed)
    and bond_at(sheet, position) is some(bond)
    and has_terms(bond, typed, sheet.settlement, sheet.convention)
    and (built.value(bond.flows) - bond.accrued - typed.clean_price).abs() <= 1e-9

  ticked_bonds_are_their_rows(sheet, sheet.bonds.size)
}

// A ticked row that's filled in and still to mature is in the curve, unless a row above it is there
// with the same maturity, or the solver finds no rate for it. Its standing says which.
pub proof fn good_rows_are_included(sheet: Sheet, position: Int) {
  require typed_quote(sheet, position) is not none and sheet.bonds[position].is_included

  spec built = curve_of(sheet)

  claim match standing_of(sheet, built, position) {
    :in_curve => true
    :same_maturity(other) => 0 <= other < position
      and standing_of(sheet, built, other) is :in_curve
      and sheet.bonds[other].maturity == sheet.bonds[position].maturity
    :no_rate => bond_at(sheet, position) is some(bond) and not built.has_rate_for(bond)
    else => false
  }

  ticked_bonds_are_their_rows(sheet, sheet.bonds.size)
  ticked_bonds_keep_their_order(sheet, position + 1, sheet.bonds.size)
  ticked_bonds_are_their_rows(sheet, position + 1)
  spec at = ticked_above(sheet, position).size
  prove identical(bond_at(sheet, position), some(ticked_bonds(sheet)[at]))
  if built.has_rate_for(ticked_bonds(sheet)[at]) {
    curve.good_bonds_are_used(ticked_bonds(sheet), at)
  }

  curve.maturities_differ(built)
}

// Take any bond of the curve, which matures on day `preceding`. The curve up to that day depends
// only on the ticked rows that mature by then, whatever their numbers. Sheet's methods claim that
// editing, adding or removing a longer row keeps those.
pub proof fn long_rows_leave_the_short_end(before: Sheet, after: Sheet, preceding: Int, day: Int) {
  require agree_through(before, after, preceding)
  require any segment in curve_of(before).segments { segment.end_day() == preceding }
  require day <= preceding

  claim identical(curve_of(after).discount(day), curve_of(before).discount(day))
  claim identical(curve_of(after).zero_rate(day), curve_of(before).zero_rate(day))
  claim identical(curve_of(after).forward_rate(day), curve_of(before).forward_rate(day))

  prove every short in 1..=preceding {
    identical(quoted_for(ticked_bonds(before), short), quoted_for(ticked_bonds(after), short))
  } by {
    bonds_of_a_day_are_its_rows(before, short, before.bonds.size)
    bonds_of_a_day_are_its_rows(after, short, after.bonds.size)
  }

  curve.long_bonds_leave_the_short_end(ticked_bonds(before), ticked_bonds(after), preceding, day)
}

// So whatever is done to a row that matures later both before and after the change, the curve up to
// that day stays as it was.
pub proof fn a_long_row_leaves_the_short_end(
  before: Sheet,
  after: Sheet,
  changed: Int,
  preceding: Int,
  day: Int,
) {
  require differ_only_in_row(before, after, changed)
  require before.matures_after(changed, preceding), after.matures_after(changed, preceding)
  require any segment in curve_of(before).segments { segment.end_day() == preceding }
  require day <= preceding

  claim identical(curve_of(after).discount(day), curve_of(before).discount(day))
  claim identical(curve_of(after).zero_rate(day), curve_of(before).zero_rate(day))
  claim identical(curve_of(after).forward_rate(day), curve_of(before).forward_rate(day))

  prove every short in 1..=preceding {
    identical(before.ticked_for(short), after.ticked_for(short))
  } by {
    short_rows_are_the_same(before, after, changed, short, before.bonds.size)
  }

  long_rows_leave_the_short_end(before, after, preceding, day)
}

// Holdings, marks, the lot and the smallest trade never move the curve.
pub proof fn the_hedge_leaves_the_curve(before: Sheet, after: Sheet) {
  require differ_only_in_hedge(before, after)

  claim identical(curve_of(after), curve_of(before))
}

pub spec fn differ_only_in_row(a: Sheet, b: Sheet, changed: Int) -> Bool {
  a.settlement == b.settlement
    and a.convention == b.convention
    and a.bonds.size == b.bonds.size
    and every i in 0..a.bonds.size { i == changed or a.bonds[i] == b.bonds[i] }
}
