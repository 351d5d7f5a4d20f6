import ./markets { fair_market, owed_by, wild_sheet }
import ./samples { bond_row, day }
import ./sheet { BondRow }

test "each row is in the curve, or has its reason not to be" {
  bonds: List<BondRow> = [
    bond_row("2028-01-15", "0", "96"),
    bond_row("", "", ""),
    bond_row("2029-01-15", "4", ""),
    bond_row("2027-01-15", "4", "100"),
    BondRow { ..bond_row("2030-01-15", "4", "100"), is_included: false },
    bond_row("2028-01-15", "5", "101"),
    bond_row("2031-01-15", "9", "8"),
    bond_row("2031-01-15", "4", "100"),
  ]
  sheet = Sheet { settlement: day("2027-01-15"), bonds }
  built = curve_of(sheet)

  expect built.bonds().map(bond => bond.id) == [0, 7]
  expect List.filled_by(9, position => standing_of(sheet, built, position)) == [
    :in_curve, :blank, :unfinished, :matured, :unticked, :same_maturity(0), :no_rate, :in_curve,
    :blank,
  ]
}

test "every good bond is used, and they give back the curve that they were priced off" (seed: u64) {
  market = fair_market(seed)
  built = curve_of(market.sheet)
  for position, _ in market.sheet.bonds {
    expect standing_of(market.sheet, built, position) == :in_curve
  }

  // A price has eight places, and its rounding is passed on from bond to bond.
  for i in 1..market.knots.size {
    (from, to) = (market.knots[i - 1].day, market.knots[i].day)
    for day in [from, from + 1, (2 * from + to) / 3, (from + 2 * to) / 3, to] {
      expect built.discount(day).is_near(market.discount(day), 1e-6)
    }
  }
}

test "the rates that are shown are those of the discount factors" (seed: u64) {
  built = curve_of(fair_market(seed).sheet)
  expect built.discount(0) == 1.0 and built.zero_rate(0) == built.forward_rate(1)
  for segment in built.segments {
    (from, to) = (segment.start_day, segment.end_day())
    for day in [from + 1, (from + to) / 2 + 1, to, to + 1] {
      fall = (built.discount(day - 1) / built.discount(day)).ln()
      expect built.forward_rate(day).is_near(365.0 * fall, 1e-9)
      expect built.zero_rate(day).is_near(-365.0 * built.discount(day).ln() / F64(day), 1e-9)
    }
  }
}

// It's the model that says here what each bond pays.
fn expect_standings_are_true(sheet: Sheet) {
  built = curve_of(sheet)
  for position, row in sheet.bonds {
    standing = standing_of(sheet, built, position)
    (some(_), some(price)) = (row.coupon, row.price) else continue
    if not row.is_included { continue }

    owed = owed_by(sheet, row)
    dirty_price = F64(price.points) + owed.accrued
    rival = List.filled_by(position, above => above).first_where(above => {
      sheet.bonds[above].maturity == row.maturity and built.position_of(above) is not none
    })

    if rival is some(above) {
      expect standing == :same_maturity(above)
    } else if standing == :in_curve {
      worth = owed.flows.sum(flow => flow.amount * built.discount(flow.day))
      expect worth.is_near(dirty_price, 2e-9)
    } else {
      // No rate is left to find if the shorter bonds already value its coupons at its whole price.
      known = built.segments.last_where(segment => segment.end_day() < owed.maturity_day())
      early = owed.flows.filter(flow => flow.day <= (known?.end_day() else 0))
      expect standing == :no_rate and built.value(early) >= dirty_price - 1e-9
    }
  }
}

test "whatever is typed, a bond is repriced, or its date is taken, or it has no rate" (seed: u64) {
  expect_standings_are_true(wild_sheet(seed))
}

// The second bond's price needs a rate of 200,000%, which then runs for 170 years. The third has to
// climb all the way back, and used to be told that no rate fits.
test "a good bond is fitted even after an absurd one" {
  bonds: List<BondRow> = [
    bond_row("2027-07-15", "0", "98"),
    bond_row("2197-01-16", "8", each("0.03", "0.0214", "0.0213")),
    bond_row(each("2197-01-17", "2199-01-15"), each("0", "5"), each("80", "95", "900")),
  ]
  sheet = Sheet { settlement: day("2027-01-15"), bonds }
  expect curve_of(sheet).segments.size == 3
  expect_standings_are_true(sheet)
}

test "the wild sheets that once lost a bond keep it" {
  expect_standings_are_true(wild_sheet(each(37445, 82937, 147842, 200794, 316601, 340526, 791238)))
}

test "sorting the rows never moves the curve, even where bonds share a date" (seed: u64) {
  var sheet = wild_sheet(seed)
  before = curve_of(sheet)
  sheet.sort_bonds()
  expect curve_of(sheet).has_same_rates(before)
}

test "removing a long bond renumbers the rows below it, and moves only the long end" {
  var sheet = Sheet { settlement: day("2027-01-15") }
  sheet.bonds = [
    bond_row("2037-02-15", "3", "87.5"),
    bond_row("2028-01-15", "6", "101.85"),
    bond_row("2028-01-15", "0", "95"),
    bond_row("2027-07-15", "0", "98"),
  ]
  before = curve_of(sheet)
  sheet.remove_bond(0)
  after = curve_of(sheet)

  expect after.bonds().map(bond => bond.id) == [2, 0]
  for days in 0..=365 { expect after.discount(days) == before.discount(days) }
  expect after.discount(366) != before.discount(366)
}

test "a market of 360 bonds, one for each month, is used in full" {
  var sheet = Sheet { settlement: day("2027-01-15") }
  for month in 1..=360 {
    maturity = day("2027-01-31").plus_months(month) else panic("it's in range")
    owed = owed_by(sheet, bond_row("{maturity}", "4.25", ""))
    value = owed.flows.sum(flow => flow.amount * (-0.04 * F64(flow.day) / 365.0).exp())
    sheet.bonds.push(bond_row("{maturity}", "4.25", (value - owed.accrued).to_fixed(8)))
  }

  built = curve_of(sheet)
  expect built.segments.size == 360
  expect built.segments.all(segment => segment.forward.is_near(0.04, 1e-7))
}
