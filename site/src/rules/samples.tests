// Values that several of the rules' tests share.
import time
import ./bond { Bond, Quote }
import ./entries { Amount, Coupon, Price }
import ./schedule { Convention, Day }
import ./sheet { BondRow, HoldingRow, PaymentRow }

pub fn day(text: Str) -> Day {
  date = time.Date.parse(text) else panic("{text} isn't a date")
  Day.of(date) else panic("{text} is out of range")
}

// A bond that pays twice a year.
pub fn quoted(
  maturity: Str,
  coupon_percent: F64,
  clean_price: F64,
  id: Int = 0,
  settlement: Str = "2027-01-15",
) -> Bond {
  quote = Quote { id, maturity: day(maturity), coupon_percent, clean_price }
  Bond(quote, day(settlement), Convention {})
}

// A drawn bond. The months are few, so that maturities are often close or the same.
pub data Drawn {
  months: Int where 1 <= it <= 60,
  extra_days: Int where 0 <= it <= 2,
  coupon_eighths: Int where 0 <= it <= 120,
  price_cents: Int where 1 <= it <= 30_000,
}

pub type DrawnBonds = List<Drawn> where it.size <= 12

pub fn Drawn.bond(self, id: Int) -> Bond {
  maturity = day("2027-01-29").plus_days(@extra_days)?.plus_months(@months) else panic("in range")
  quoted("{maturity}", F64(@coupon_eighths) / 8.0, F64(@price_cents) / 100.0, id: id)
}

pub fn bonds_of(drawn: [Drawn]) -> List<Bond> { List.filled_by(drawn.size, i => drawn[i].bond(i)) }

// The bond at the price that it has if 1 due in t years is worth `discount(t)`.
pub fn priced_by(bond: Bond, discount: fn(F64) -> F64) -> Bond {
  dirty_price = bond.flows.sum(flow => flow.amount * discount(F64(flow.day) / 365.0))
  bond.with_price(dirty_price - bond.accrued)
}

// Nine bonds from six months to thirty years, with ids from 0. They're priced off forward rates
// that climb smoothly from 3% toward 5%.
pub fn smooth_market() -> List<Bond> {
  maturities = [
    "2027-07-15", "2028-02-15", "2028-11-15", "2029-12-31", "2031-08-31",
    "2034-02-15", "2036-11-15", "2046-11-15", "2056-11-15",
  ]
  List.filled_by(
    maturities.size,
    id => priced_by(
      quoted(maturities[id], 3.0 + F64(id % 4) / 2.0, 0.0, id: id),
      t => (-0.05 * t + 0.1 * (1.0 - (-t / 5.0).exp())).exp(),
    ),
  )
}

// A row of the bond grid as it's typed, where "" leaves a cell empty.
pub fn bond_row(maturity: Str, coupon: Str, price: Str) -> BondRow {
  BondRow {
    maturity: if maturity.is_empty() { none } else { day(maturity) },
    coupon: Coupon.read(coupon),
    price: Price.read(price),
  }
}

pub fn payment_row(label: Str, date: Str, amount: Str) -> PaymentRow {
  PaymentRow {
    label,
    date: if date.is_empty() { none } else { day(date) },
    amount: Amount.read(amount),
  }
}

pub fn holding_row(maturity: Str, coupon: Str, face_value: Str) -> HoldingRow {
  HoldingRow {
    maturity: if maturity.is_empty() { none } else { day(maturity) },
    coupon: Coupon.read(coupon),
    face_value: Amount.read(face_value),
  }
}
