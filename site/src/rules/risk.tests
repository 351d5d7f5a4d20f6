import ./markets { fair_market, payments_for, wild_sheet }
import ./payments { can_reach }
import ./quotes { curve_of }
import ./samples { quoted, smooth_market }

data Payment { day: Int where 0 <= it <= 13_000, amount: Int where -1000 <= it <= 1000 }

fn flows_of(payments: [Payment]) -> List<Flow> {
  payments.map(payment => Flow { day: payment.day, amount: F64(payment.amount) })
}

// The slow way: move one price, and build the whole curve again.
fn value_with_price_moved(flows: [Flow], position: Int, change: F64) -> F64 {
  var bonds = smooth_market()
  bonds[position] = bonds[position].with_price(bonds[position].clean_price + change)
  Curve(bonds).value(flows)
}

test "a payment on a maturity is matched by that bond, less one to cancel its coupon" {
  curve = Curve([quoted("2027-07-15", 0.0, 98.0), quoted("2028-01-15", 6.0, 101.0)])
  found = Risk(curve).sensitivities([Flow { day: 365, amount: 1030.0 }])
  expect found[1].is_near(10.0, 1e-12) and found[0].is_near(-0.3, 1e-12)
}

test "each sensitivity is what moving that one price does" (payments: List<Payment>) {
  flows = flows_of(payments)
  for position, sensitivity in Risk(Curve(smooth_market())).sensitivities(flows) {
    rise = value_with_price_moved(flows, position, 0.001)
      - value_with_price_moved(flows, position, -0.001)
    expect sensitivity.is_near(rise / 0.002, 1e-4)
  }
}

test "in any fair market, each sensitivity is what moving that one price does" (seed: u64) {
  market = fair_market(seed)
  (curve, flows) = (curve_of(market.sheet), payments_for(market, seed))
  found = Risk(curve).sensitivities(flows)
  scale = found.sum(sensitivity => sensitivity.abs()) + flows.sum(flow => flow.amount.abs()) / 100.0

  // The move has to be small beside the least that any bond's 100 is worth.
  var move = 1e-3
  for segment in curve.segments { move = min(move, 1e-3 * curve.discount(segment.end_day())) }

  for position, bond in curve.bonds() {
    var up = curve.bonds(), down = curve.bonds()
    up[position] = bond.with_price(bond.clean_price + move)
    down[position] = bond.with_price(bond.clean_price - move)
    rise = Curve(up).value(flows) - Curve(down).value(flows)
    expect found[position].is_near(rise / (2.0 * move), 1e-4 * scale)
  }
}

test "however wild the quotes, a payment that has a value has sensitivities" (seed: u64) {
  risk = Risk(curve_of(wild_sheet(seed)))
  for segment in risk.curve.segments {
    for day in [segment.start_day + 1, segment.end_day(), segment.end_day() + 100] {
      if not can_reach(risk.curve, day) { continue }
      expect risk.sensitivities([Flow { day, amount: 1e12 }]).all(found => found.is_finite())
    }
  }
}

test "a bond's own payments follow its quote and no other" {
  bonds = smooth_market()
  chosen = each(0..9)
  for position, sensitivity in Risk(Curve(bonds)).sensitivities(bonds[chosen].flows) {
    expect sensitivity.is_near(if position == chosen { 1.0 } else { 0.0 }, 1e-12)
  }
}

test "a payment doesn't depend on a bond whose segment starts after it" (payment: Payment) {
  curve = Curve(smooth_market())
  for position, sensitivity in Risk(curve).sensitivities(flows_of([payment])) {
    if curve.segments[position].start_day >= payment.day { expect sensitivity == 0.0 }
  }
}

test main_drivers {
  [0.5, -2.0, 1.0], 2 => [1, 2]
  [0.0, 0.1], 3       => [1]
  [], 1               => []
}
