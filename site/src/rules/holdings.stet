// Which of the desk's holdings the curve can value, and what they're worth.
import time
import ./bond { Bond, Flow, Quote, face, has_terms }
import ./curve { Curve }
import ./entries { Amount }
import ./payments { can_reach }
import ./sheet { HoldingRow, Sheet }

// The bond is there for what it pays. It has no quote, so its price means nothing.
pub data Holding { bond: Bond, face_value: Amount }

pub type Outlook = blank | unfinished | matured | no_curve | out_of_reach | counted(Holding)

pub fn outlook_of(row: HoldingRow, sheet: Sheet, curve: Curve) -> Outlook {
  // What's valued is the typed face value of the typed bond, by the sheet's conventions.
  claim if result is :counted(held) {
    (row.maturity, row.coupon) is (some(maturity), some(coupon))
      and row.face_value == held.face_value
      and maturity > sheet.settlement
      and has_terms(
        held.bond,
        Quote { id: 0, maturity, coupon_percent: F64(coupon.percent), clean_price: 0.0 },
        sheet.settlement,
        sheet.convention,
      )
  }

  // No holding that the curve covers goes unvalued, nor a later one unless the last rate is wild.
  claim if (row.maturity, row.coupon, row.face_value) is (some(maturity), some(_), some(_))
      and not curve.segments.is_empty()
      and maturity > sheet.settlement
      and (time.days_between(sheet.settlement, maturity) <= curve.end_day()
        or curve.discount(time.days_between(sheet.settlement, maturity)) <= 1000.0) {
    result is :counted(_)
  }

  claim if curve.segments.is_empty() { result is not :counted(_) }

  if row.is_blank() { return :blank }
  maturity = row.maturity else return :unfinished
  if maturity <= sheet.settlement { return :matured }
  (some(coupon), some(face_value)) = (row.coupon, row.face_value) else return :unfinished
  if curve.segments.is_empty() { return :no_curve }
  if not can_reach(curve, time.days_between(sheet.settlement, maturity)) { return :out_of_reach }

  quote = Quote { id: 0, maturity, coupon_percent: F64(coupon.percent), clean_price: 0.0 }
  :counted(Holding { bond: Bond(quote, sheet.settlement, sheet.convention), face_value })
}

pub fn holdings_of(sheet: Sheet, curve: Curve) -> List<Holding> {
  // Each holding that's counted is there once, from the top down, and nothing else is.
  claim identical(result, sheet.holdings.flat_map(row => match outlook_of(row, sheet, curve) {
    :counted(held) => [held]
    else => []
  }))

  sheet.holdings.filter_map(row => {
    if outlook_of(row, sheet, curve) is :counted(held) { held } else { none }
  })
}

pub fn Holding.flows(self) -> List<Flow> {
  hundreds = F64(@face_value.money) / face
  @bond.payments().map(flow => Flow { day: flow.day, amount: flow.amount * hundreds })
}

// Where the curve has this very bond, with the same maturity and coupon.
pub fn Holding.position_in(self, curve: Curve) -> Size? {
  curve.segments.find_where(segment => {
    segment.end_day() == @bond.maturity_day and segment.bond.flows == @bond.flows
  })
}

pub fn Holding.is_past_the_curve(self, curve: Curve) -> Bool {
  @bond.maturity_day > curve.end_day()
}

// Each holding is rounded once, to the cent, so that a column of them adds up to its total.
pub fn worth(curve: Curve, holdings: [Holding]) -> F64 {
  holdings.sum(held => curve.value(held.flows()).round_to(2))
}
