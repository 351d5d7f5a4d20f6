import ./curve { Curve }
import ./holdings { holdings_of }
import ./markets {
  fair_market, hedged, holdings_for, owed_by, paid_by, payments_for, wild_sheet,
  with_smallest_trade,
}
import ./portfolio { Portfolio }
import ./quotes { curve_of }
import ./samples { quoted, smooth_market }
import ./sheet { Sheet }
import ./skipping { risk_limit }
import ./trial { try_yield_shift }

const expected: List<Flow> = [
  Flow { day: 400, amount: -2e6 },
  Flow { day: 3000, amount: 5e6 },
  Flow { day: 9000, amount: 1e6 },
]

test "money that's coming in is offset by selling the bond that pays it then" {
  curve = Curve([quoted("2027-07-15", 0.0, 98.0), quoted("2028-01-15", 6.0, 101.0)])
  offsets = offsets_for(Risk(curve), [Flow { day: 365, amount: 1030.0 }])
  expect offsets.map(offset => offset.face_amount()) == [30.0, -1000.0]
  expect offsets[1].proceeds().is_near(1010.0, 1e-9)
}

test "with its offsets, the desk hardly feels a move in any one price" {
  var bonds = smooth_market()
  curve = Curve(bonds)
  offsets = offsets_for(Risk(curve), expected)
  chosen = each(0..9)
  bonds[chosen] = bonds[chosen].with_price(bonds[chosen].clean_price + 0.1)

  gain = Curve(bonds).value(expected) - curve.value(expected)
  expect gain.abs() > 1.0
  expect (gain + offsets[chosen].face_amount() * 0.1 / 100.0).abs() < gain.abs() / 100.0
}

test "the sensitivities to each yield add up to a shift in all of them" {
  curve = Curve(smooth_market())
  offsets = offsets_for(Risk(curve), expected)
  trial = try_yield_shift(curve, expected, offsets, 0.0001) else panic("a small shift fits")
  expect trial.payments < -3000.0
  expect offsets.sum(offset => offset.per_basis_point).is_near(trial.payments, 0.5)
  expect trial.offsets.is_near(-trial.payments, 0.5)
}

// The model values everything here, so this doesn't rest on the real curve or its exposures.
test "in any fair market, the trades cancel a move in any one discount factor" (seed: u64) {
  market = fair_market(seed)
  flows = payments_for(market, seed)
  offsets = offsets_for(Risk(curve_of(market.sheet)), flows)
  var held = copy flows
  for offset in offsets {
    for flow in owed_by(market.sheet, market.sheet.bonds[offset.bond.id]).flows {
      held.push(Flow { day: flow.day, amount: flow.amount * offset.face_amount() / 100.0 })
    }
  }

  // Each trade is rounded to a whole unit of face value, and each price to eight places.
  slack = 20.0 + 1e-6 * offsets.sum(offset => offset.face_amount().abs())
  for knot in 1..market.knots.size {
    var up = copy market, down = copy market
    up.knots[knot].log_discount += 1e-5
    down.knots[knot].log_discount -= 1e-5
    expect ((up.value(held) - down.value(held)) / 2e-5).is_near(0.0, slack)
  }
}

test "in any fair market, a trade's figures are those of the bond in its row" (seed: u64) {
  market = fair_market(seed)
  offsets = offsets_for(Risk(curve_of(market.sheet)), payments_for(market, seed))
  expect offsets.map(offset => offset.bond.maturity_day) == market.knots[1..].map(knot => knot.day)

  for offset in offsets {
    owed = owed_by(market.sheet, market.sheet.bonds[offset.bond.id])
    price = market.value(owed.flows) - owed.accrued
    yield = offset.bond.yield_to_maturity() else panic("a good bond has a yield")
    price_change = owed.price_at_yield(yield + 0.0001) - price
    tolerance = 1e-7 * (offset.per_point.abs() + 1.0)

    expect offset.per_basis_point.is_near(offset.per_point * price_change, tolerance)
    expect offset.face_amount().is_near(-100.0 * offset.per_point, 0.5)
    expect offset.proceeds()
      .is_near(-offset.face_amount() * (price + owed.accrued) / 100.0, tolerance)
  }
}

test "in any fair market, a trial is what retyping every price at its new yield does" (seed: u64) {
  (market, shift) = (fair_market(seed), each(-0.02, 0.0025))
  (curve, flows) = (curve_of(market.sheet), payments_for(market, seed))
  offsets = offsets_for(Risk(curve), flows)
  var retyped = List<Bond>(), gain = 0.0
  for offset in offsets {
    yield = offset.bond.yield_to_maturity() else panic("a good bond has a yield")
    price = owed_by(market.sheet, market.sheet.bonds[offset.bond.id]).price_at_yield(yield + shift)
    retyped.push(offset.bond.with_price(price))
    gain += offset.face_amount() * (price - offset.bond.clean_price) / 100.0
  }

  (moved, trial) = (Curve(retyped), try_yield_shift(curve, flows, offsets, shift))
  expect (trial is none) == (moved.segments.size < retyped.size)
  if trial is some(found) {
    change = moved.value(flows) - curve.value(flows)
    expect found.payments.is_near(change, 0.01 + 1e-6 * change.abs())
    expect found.offsets.is_near(gain, 0.01)
  }
}

test "in any fair market, holdings count just as the payments that they make would" (seed: u64) {
  market = fair_market(seed)
  sheet = Sheet { ..market.sheet, holdings: holdings_for(market.sheet, seed) }
  (curve, flows) = (curve_of(sheet), payments_for(market, seed))
  (holdings, paid) =
    (holdings_of(sheet, curve), sheet.holdings.flat_map(row => paid_by(sheet, row)))
  offsets = offsets_for(Risk(curve), flows, holdings: holdings)
  for position, plain in offsets_for(Risk(curve), flows + paid) {
    expect offsets[position].per_point.is_near(
      plain.per_point,
      1e-6 * (plain.per_point.abs() + 1.0),
    )
  }

  expect try_yield_shift(curve, flows, offsets, 0.0025, holdings: holdings)?.holdings.to_fixed(2)
    == try_yield_shift(curve, paid, offsets, 0.0025)?.payments.to_fixed(2)
}

// A hedge bond's share of the risk on `day` is a tent, with its peak at the bond's own maturity.
// The tent comes down to the next hedge bond on each side, and stays up where there's none.
fn share(hedge_days: [Int], peak: Int, day: Int) -> F64 {
  beyond = hedge_days.filter(other => (other - peak) * (day - peak) > 0)
  reach = beyond.map(other => (other - peak).abs()).min() else return 1.0
  max(0.0, 1.0 - F64((day - peak).abs()) / F64(reach))
}

// The change in the value of 1 of face value when its yield rises 1 bp, by the model.
fn unit_risk(sheet: Sheet, bond: Bond) -> F64 {
  owed = owed_by(sheet, sheet.bonds[bond.id])
  yield = bond.yield_to_maturity() else panic("a good bond has a yield")
  (owed.price_at_yield(yield + 0.0001) - owed.price_at_yield(yield)) / 100.0
}

fn drawn_offsets(seed: u64, has_smallest_trade: Bool = false) -> (Sheet, List<Offset>) {
  market = fair_market(seed)
  var sheet = hedged(market.sheet, seed)
  if has_smallest_trade { sheet = with_smallest_trade(sheet, seed) }
  (sheet, offsets_in(sheet, payments_for(market, seed)))
}

// With `flows` in place of the sheet's payments.
fn offsets_in(sheet: Sheet, flows: [Flow]) -> List<Offset> {
  Portfolio { ..Portfolio(sheet), flows }.offsets()
}

fn hedge_bonds(sheet: Sheet, offsets: [Offset]) -> List<Bond> {
  has_marks = sheet.bonds.any(row => row.is_marked)
  offsets.map(offset => offset.bond).filter(bond => sheet.bonds[bond.id].is_marked or not has_marks)
}

test "in any fair market, a hedge bond trades the lots nearest to what it has gathered" (
  seed: u64,
) {
  (sheet, offsets) = drawn_offsets(seed)
  hedge_days = hedge_bonds(sheet, offsets).map(bond => bond.maturity_day)

  for offset in offsets {
    peak = offset.bond.maturity_day
    if not hedge_days.has(peak) {
      expect offset.face_amount() == 0.0
      continue
    }

    gathered =
      offsets.sum(other => other.per_basis_point * share(hedge_days, peak, other.bond.maturity_day))
    unrounded = -gathered / unit_risk(sheet, offset.bond)
    expect offset.face_amount().floor_mod(F64(sheet.lot)) == 0.0
    expect offset.face_amount()
      .is_near(unrounded, F64(sheet.lot) / 2.0 + 1e-7 * (unrounded.abs() + 1e4))
  }
}

test "in any fair market, the risk left is within that of half a lot of every hedge bond" (
  seed: u64,
) {
  (sheet, offsets) = drawn_offsets(seed, has_smallest_trade: each(false, true))
  for offset in offsets {
    traded = offset.face_amount() * unit_risk(sheet, offset.bond)
    expect offset.risk_left.is_near(offset.per_basis_point + traded, 1e-7 * (traded.abs() + 1.0))
  }

  half_lots =
    hedge_bonds(sheet, offsets).sum(bond => unit_risk(sheet, bond).abs()) * F64(sheet.lot) / 2.0
  expect offsets.sum(offset => offset.risk_left).abs() <= half_lots + 1e-6
}

test "in any wild market too, the risk left is within that of half a lot of every hedge bond" (
  seed: u64,
) {
  var sheet = hedged(wild_sheet(seed), seed)
  if each(false, true) { sheet = with_smallest_trade(sheet, seed) }
  offsets = Portfolio(sheet).offsets()
  moves = hedge_bonds(sheet, offsets)
    .map(bond => (bond.with_yield_moved(0.0001)?.clean_price else F64.nan()) - bond.clean_price)
  if moves.is_empty() { return }

  // No amount of a bond whose price doesn't move can cancel another's risk, and its trade says so.
  if offsets.first_where(offset => not offset.face_amount().is_finite()) is some(endless) {
    expect endless.face_amount().abs() == F64.infinity()
    expect endless.bond.with_yield_moved(0.0001)?.clean_price == endless.bond.clean_price
    return
  }

  half_lots = moves.sum(move => move.abs()) / 100.0 * F64(sheet.lot) / 2.0
  expect offsets.sum(offset => offset.risk_left).abs() <= half_lots + 0.005
}

test "a purchase or a sale is skipped if it's under the smallest trade once it's rounded" {
  // Half a lot of the long bond is risk enough for any of these to be skipped.
  risk = Risk(Curve([quoted("2027-07-15", 0.0, 98.0), quoted("2037-01-15", 0.0, 65.0, id: 1)]))
  sign = each(1.0, -1.0)
  (owed, smallest_trade, bought, is_skipped) = each(
    (34_000.0, 30_000, 30_000.0, false),
    (34_000.0, 30_001, 0.0, true),
    (26_000.0, 30_000, 30_000.0, false),
    (4000.0, 30_000, 0.0, false),
  )

  hedge = Hedge { lot: 10_000, smallest_trade }
  offset = offsets_for(risk, [Flow { day: 181, amount: -sign * owed }], hedge: hedge)[0]
  expect (offset.face_amount(), offset.trade is :skipped) == (sign * bought, is_skipped)
}

test "in any market, a smallest trade takes out only trades under it, and changes no other" (
  seed: u64,
) {
  market = fair_market(seed)
  (sheet, flows) = (hedged(each(market.sheet, wild_sheet(seed)), seed), payments_for(market, seed))
  choosy = with_smallest_trade(sheet, seed)
  offsets = offsets_in(choosy, flows)
  for position, plain in offsets_in(sheet, flows) {
    offset = offsets[position]
    is_small = plain.is_trade() and plain.face_amount().abs() < F64(choosy.smallest_trade)
    if is_small and offset.trade is not :needed(_) {
      expect offset.trade is :skipped and not offset.is_trade() and offset.proceeds() == 0.0
      expect "{offset.risk_left}" == "{plain.per_basis_point}"
    } else {
      expect offset.trade is not :skipped and (offset.trade is :needed(_)) == is_small
      expect "{offset.face_amount()} {offset.risk_left}"
        == "{plain.face_amount()} {plain.risk_left}"
    }
  }
}

// The total risk left if all the trades of `plain` are made but those at the `skipped` positions.
fn left_without(plain: [Offset], skipped: [Int]) -> F64 {
  var total = 0.0
  for position, offset in plain {
    total += if skipped.has(position) { offset.per_basis_point } else { offset.risk_left }
  }

  total
}

test "in any fair market, the small trade that helps most is made until the limit is met" (
  seed: u64,
) {
  ((_, plain), (sheet, offsets)) =
    (drawn_offsets(seed), drawn_offsets(seed, has_smallest_trade: true))
  limit = hedge_bonds(sheet, plain).sum(bond => unit_risk(sheet, bond).abs()) * F64(sheet.lot) / 2.0
  expect risk_limit(offsets).is_near(limit, 1e-6 * limit)

  positions: List<Int> = List.filled_by(plain.size, position => position)
  var skipped =
    positions.filter(at => 0.0 < plain[at].face_amount().abs() < F64(sheet.smallest_trade))
  while left_without(plain, skipped).abs() > limit and not skipped.is_empty() {
    choices = skipped.map(made => skipped.filter(other => other != made))
    skipped = copy choices[0]
    for choice in choices {
      if left_without(plain, choice).abs() < left_without(plain, skipped).abs() { skipped = choice }
    }
  }

  expect positions.filter(at => offsets[at].trade is :skipped) == skipped
}

test "of two small trades that help just as much, the shorter bond's is made" {
  // Settled on a coupon date of both, these have the same risk.
  bonds =
    ["2027-08-30", "2027-08-31"].map(date => quoted(date, 0.0, 98.0, settlement: "2027-02-28"))
  flows = bonds.map(bond => Flow { day: bond.maturity_day, amount: 7000.0 })
  hedge = Hedge { lot: 10_000, smallest_trade: 50_000 }
  offsets = offsets_for(Risk(Curve(bonds)), flows, hedge: hedge)
  expect offsets[0].lot_risk == offsets[1].lot_risk
  expect offsets.map(offset => offset.trade) == [:needed(-10_000.0), :skipped]
}

test "however its only hedge bond is mispriced, money that's coming in is hedged by selling" {
  (maturity, price) =
    (each("2027-01-16", "2027-01-18", "2027-02-01"), each(0.01, 0.5, 2.0, 3.0, 60.0))
  curve = Curve([quoted(maturity, 0.0, price), quoted("2028-01-15", 0.0, 96.0, id: 1)])
  offsets = offsets_for(Risk(curve), [Flow { day: 365, amount: 1e6 }], hedge: Hedge { marked: [0] })
  expect offsets[0].face_amount() < 0.0
}
