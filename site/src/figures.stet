// How the page writes its numbers, dates and names.
import time { Date }
import ./rules/sheet { BondRow }

// A number with commas and a proper minus sign. One that rounds to zero has no sign.
pub fn number(value: F64, places: Int) -> Text {
  if not value.is_finite() { return "—" }
  digits = value.abs().to_fixed(places)
  is_zero = not digits.bytes.any(digit => digit is '1'..='9')
  "{if value < 0.0 and not is_zero { "−" } else { "" }}{digits.with_commas()}"
}

test number {
  -1234567.891, 2 => "−1,234,567.89"
  -0.004, 2       => "0.00"
  999.5, 0        => "1,000"
}

// A quote such as 99.03125 is half way between two that can be shown. Rounding first to the eight
// places that a quote can have makes the curve's price for it, a hair to either side, show the
// same.
pub fn price(value: F64) -> Text { number(value.round_to(8), 4) }

expect price(99.03125 - 1e-9) == price(99.03125) and price(99.03125 + 1e-9) == price(99.03125)

pub fn money(value: F64) -> Text { number(value, 2) }

// A change, with a plus if it's up by enough to show.
pub fn signed(change: F64, places: Int) -> Text {
  is_up = change.is_finite() and change.round_to(places) > 0.0
  "{if is_up { "+" } else { "" }}{number(change, places)}"
}

pub fn gain(change: F64) -> Text { signed(change, 2) }

// Adds up the changes as `gain` shows them, in whole cents.
pub fn total_gain(changes: [F64]) -> Text {
  gain(changes.sum(change => change.to_fixed(2).replace(".", "").to_float() else change) / 100.0)
}

test total_gain {
  [0.004, 0.004, 0.004] => "0.00"
  [2.675, -0.125]       => "+2.54"
  [1.0, F64.nan()]      => "—"
  [F64.infinity()]      => "—"
}

pub fn trade(face_amount: F64) -> Text {
  if face_amount == 0.0 { return "None" }
  size = if face_amount.abs() == F64.infinity() {
    "over a trillion"
  } else {
    number(face_amount.abs(), 0)
  }

  "{if face_amount > 0.0 { "Buy" } else { "Sell" }} {size}"
}

expect trade(-F64.infinity()) == "Sell over a trillion"

pub fn rate(fraction: F64) -> Text { "{number(fraction * 100.0, 3)}%" }

pub fn basis_points(fraction: F64) -> Text { "{number(fraction * 10_000.0, 0)} bp" }

pub fn discount(factor: F64) -> Text { number(factor, 6) }

pub fn date(day: Date) -> Text { "{day.day} {month_and_year(day)}" }

fn month_and_year(day: Date) -> Text { "{time.month_names[day.month - 1][..3]} {day.year}" }

// A trader names a bond by its coupon and its maturity.
pub fn bond_name(row: BondRow) -> Text {
  (some(coupon), some(maturity)) = (row.coupon, row.maturity) else return "unfinished bond"
  "{coupon}% {date(maturity)}"
}
