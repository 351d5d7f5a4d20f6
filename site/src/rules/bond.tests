import random
import ./markets { fair_market, owed_by, wild_sheet }
import ./quotes { bond_at }
import ./samples { day, quoted }

test "a bond pays half its coupon twice a year, and its face with the last" {
  bond = quoted("2028-02-15", 5.0, 101.0)
  expect bond.flows.map(flow => (flow.day, flow.amount)) == [(31, 2.5), (212, 2.5), (396, 102.5)]

  // 153 of the 184 days from 15 August to 15 February have gone.
  expect bond.accrued.is_near(2.5 * 153.0 / 184.0, 1e-14)
  expect bond.dirty_price().is_near(103.078804348, 1e-9)
}

test "a coupon that's paid on the settlement date goes to the seller" {
  bond = quoted("2027-07-15", 4.0, 100.0)
  expect bond.flows == [Flow { day: 181, amount: 102.0 }] and bond.accrued == 0.0
}

test "a bond at par on a coupon date yields its coupon" (frequency: schedule.Frequency) {
  quote = Quote { id: 0, maturity: day("2037-01-15"), coupon_percent: 4.0, clean_price: 100.0 }
  bond = Bond(quote, day("2027-01-15"), Convention { frequency })
  expect (bond.yield_to_maturity() else 0.0).is_near(0.04, 1e-12)
}

test "between coupons, the yield compounds over the part of the period that's left" {
  // At 6%, with 31 of the period's 184 days to run and one more period after that.
  dirty_price = (2.5 + 102.5 / 1.03) / (1.03).pow(31.0 / 184.0)
  bond = quoted("2027-08-15", 5.0, dirty_price - 2.5 * 153.0 / 184.0)
  expect (bond.yield_to_maturity() else 0.0).is_near(0.06, 1e-12)
}

test "moving the yield moves the price the other way" {
  bond = quoted("2028-01-15", 4.0, 100.0)
  moved = bond.with_yield_moved(0.02) else panic("6% is a yield")
  expect moved.clean_price.is_near(2.0 / 1.03 + 102.0 / (1.03 * 1.03), 1e-11)
}

test "a typed row pays and accrues what a walk through the calendar finds" (seed: u64) {
  sheet = wild_sheet(seed)
  for position, row in sheet.bonds {
    bond = bond_at(sheet, position) else continue
    owed = owed_by(sheet, row)
    expect bond.flows.map(flow => flow.day) == owed.flows.map(flow => flow.day)
    expect bond.accrued.is_near(owed.accrued, 1e-12)
    for i, flow in bond.flows { expect flow.amount.is_near(owed.flows[i].amount, 1e-12) }
  }
}

test "a yield gives its bond's price, and a moved yield gives the moved price" (seed: u64) {
  (sheet, shift) = (fair_market(seed).sheet, each(-0.02, 0.0001))
  for position, row in sheet.bonds {
    (bond, owed) = (bond_at(sheet, position) else panic("it's filled in"), owed_by(sheet, row))
    yield = bond.yield_to_maturity() else panic("a good bond has a yield")
    moved = bond.with_yield_moved(shift) else panic("that's a yield too")

    expect owed.price_at_yield(yield).is_near(bond.clean_price, 1e-8)
    expect owed.price_at_yield(yield + shift).is_near(moved.clean_price, 1e-7)
    expect moved.flows == bond.flows and moved.accrued == bond.accrued and moved.id == position
  }
}

// Any price and coupon that can be typed. Many of the bonds mature within days, and many of the
// prices are nearly nothing, which is where a yield is vast.
fn absurd_bond(seed: u64) -> Bond {
  var rng = random.new(seed)
  days = 1 + rng.below([3, 40, 60_000][rng.below(3)])
  maturity = day("2027-01-15").plus_days(days) else panic("it's in range")
  quote = Quote {
    id: 0,
    maturity: day("{maturity}"),
    coupon_percent: if rng.below(2) == 0 { 0.0 } else { 100.0 * rng.float().pow(4.0) },
    clean_price: 999.0 * (-25.0 * rng.float().pow(2.0)).exp(),
  }

  Bond(quote, day("2027-01-15"), Convention { frequency: schedule.Frequency.all[rng.below(3)] })
}

test "at any price, 1 bp never raises it, and takes no more than 1 bp for each year left" (
  seed: u64,
) {
  bond = absurd_bond(seed)
  moved = bond.with_yield_moved(0.0001) else panic("every price has a yield")
  fall = bond.clean_price - moved.clean_price
  expect fall >= 0.0 and moved.dirty_price() > 0.0

  // That holds of a yield that isn't negative, which is when the bond pays back what it costs.
  if bond.dirty_price() <= bond.flows.sum(flow => flow.amount) {
    expect fall <= bond.dirty_price() * 0.0001 * F64(bond.maturity_day) / 355.0
  }
}
