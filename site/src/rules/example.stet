// The worksheet that a first visit opens with. Its quotes are made up, and are dated from today so
// that they never mature.
import ./curve
import ./entries { Amount, Coupon, Money, Points, Price }
import ./quotes
import ./schedule { Day }
import ./sheet { BondRow, PaymentRow, Sheet }

// Months from today, day of the month and coupon.
const bonds: List<(Int, Int, Points)> = [
  (3, 15, 0), (6, 31, 2.75), (12, 15, 3.875), (19, 31, 4.375), (25, 15, 2.625), (37, 15, 4),
  (49, 31, 4.25), (61, 15, 1.875), (85, 15, 4.125), (121, 15, 4.625), (241, 15, 3), (361, 15, 4.75),
]

// One price is wrong on purpose, so that there's a kink to find.
const mistyped_row = 6
const mistake = -0.72

const payments: List<(Text, Int, Money)> = [
  ("Client redemption", 8, -2_500_000),
  ("Loan repayment", 28, 4_000_000),
  ("Swap unwind", 52, 6_500_000),
  ("Note buyback", 80, -3_000_000),
  ("Lease residual", 140, 5_000_000),
  ("Pension transfer", 270, -4_000_000),
]

pub fn example_sheet(today: Day) -> Sheet {
  var sheet = Sheet { settlement: today }
  for position, (months, day, percent) in bonds {
    sheet.bonds.push(BondRow {
      maturity: day_in(today, months, day),
      coupon: Coupon { percent },
      price: Price { points: 100 },
      is_made_up: true,
    })

    sheet.bonds[position].price = market_price(sheet, position)
  }

  sheet.payments = payments.map(((label, months, money)) => {
    PaymentRow { label, date: day_in(today, months, 20), amount: Amount { money } }
  })

  sheet
}

fn day_in(today: Day, months: Int, day: Int) -> Day? {
  Day.of((try today.plus_months(months)).with_day(day))
}

fn market_price(sheet: Sheet, position: Int) -> Price? {
  bond = try quotes.bond_at(sheet, position)
  fair = bond.flows.sum(flow => flow.amount * market_discount(curve.years(flow.day))) - bond.accrued
  typed = if position == mistyped_row { fair + mistake } else { fair }
  Price.read(typed.to_fixed(2))
}

// Forward rates start at 3.9%, dip over the first year or two, and then climb to 5.1%.
fn market_discount(years: F64) -> F64 {
  climb = 0.024 * 5.0 * (1.0 - (-years / 5.0).exp())
  dip = 0.012 * 0.8 * (1.0 - (-years / 0.8).exp())
  (-0.051 * years + climb - dip).exp()
}
