// From the rows of the bond grid to the curve, and back to what became of each row.
import ./bond { Bond, Quote }
import ./curve { Curve }
import ./sheet { Sheet }

// `same_maturity` has the position of the row that's in the curve instead.
pub type Standing =
  | blank
  | unfinished
  | matured
  | unticked
  | same_maturity(Int)
  | no_rate
  | in_curve

// The bond in a row, if the row is filled in and the bond is still to mature. Its id is `position`.
pub fn bond_at(sheet: Sheet, position: Int) -> Bond? {
  row = try sheet.bonds.get(position)
  (maturity, coupon, price) = (try row.maturity, try row.coupon, try row.price)
  if maturity <= sheet.settlement { return none }

  quote = Quote {
    id: position,
    maturity,
    coupon_percent: F64(coupon.percent),
    clean_price: F64(price.points),
  }

  Bond(quote, sheet.settlement, sheet.convention)
}

pub fn curve_of(sheet: Sheet) -> Curve { Curve(ticked_bonds(sheet)) }

fn ticked_bonds(sheet: Sheet) -> List<Bond> {
  var bonds = List<Bond>()
  for position, row in sheet.bonds {
    if row.is_included and bond_at(sheet, position) is some(bond) { bonds.push(bond) }
  }

  bonds
}

// `built` is the sheet's own curve.
pub fn standing_of(sheet: Sheet, built: Curve, position: Int) -> Standing {
  row = sheet.bonds.get(position) else return :blank
  if row.is_blank() { return :blank }
  if row.maturity is some(maturity) and maturity <= sheet.settlement { return :matured }
  bond = bond_at(sheet, position) else return :unfinished
  if not row.is_included { return :unticked }
  if built.position_of(position) is not none { return :in_curve }

  rival = built.segments
    .find_where(segment => segment.end_day() == bond.maturity_day)
    .map(at => built.segments[at].bond.id)
  if rival is some(other) and other < position { :same_maturity(other) } else { :no_rate }
}
