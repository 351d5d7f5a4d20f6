import ./samples { DrawnBonds, bonds_of, priced_by, quoted, smooth_market }

fn ids(curve: Curve) -> List<Int> { curve.segments.map(segment => segment.bond.id) }

test "two bonds give the discount factors that are worked out by hand" {
  curve = Curve([quoted("2028-01-15", 6.0, 101.0, id: 2), quoted("2027-07-15", 0.0, 98.0, id: 1)])
  one_year = (101.0 - 3.0 * 0.98) / 103.0

  expect ids(curve) == [1, 2]
  expect curve.discount(0) == 1.0
  expect curve.discount(181).is_near(0.98, 1e-14)
  expect curve.discount(365).is_near(one_year, 1e-14)
  expect curve.zero_rate(365).is_near(-one_year.ln(), 1e-14)
  expect curve.forward_rate(181).is_near((1.0 / 0.98).ln() * 365.0 / 181.0, 1e-14)
  expect curve.forward_rate(182).is_near((0.98 / one_year).ln() * 365.0 / 184.0, 1e-14)

  // Half way between two maturities is their geometric mean, and the last rate carries on.
  expect curve.discount(273).is_near((0.98 * one_year).sqrt(), 1e-14)
  expect curve.discount(365 + 184).is_near(one_year * one_year / 0.98, 1e-14)
}

test "bonds that are priced at one rate give that rate back" (drawn: DrawnBonds) {
  rate = each(-0.01, 0.0, 0.045, 0.6)
  bonds = bonds_of(drawn).map(bond => priced_by(bond, t => (-rate * t).exp()))
  curve = Curve(bonds)

  expect curve.segments.size == Set.of(bonds.map(bond => bond.maturity_day)).size
  expect curve.segments.all(segment => segment.forward.is_near(rate, 1e-9))
}

test "a bond is left out only for its maturity, or if early coupons outweigh it" (
  drawn: DrawnBonds,
) {
  bonds = bonds_of(drawn)
  curve = Curve(bonds)
  for bond in bonds {
    if curve.position_of(bond.id) is not none { continue }
    shorter = Curve(bonds.filter(other => other.maturity_day < bond.maturity_day))
    early = shorter.value(bond.flows.filter(flow => flow.day <= shorter.end_day()))
    expect early >= bond.dirty_price()
      or curve.bonds().any(other => other.maturity_day == bond.maturity_day and other.id < bond.id)
  }
}

test "of two bonds with one maturity, the first that can be fitted is used" {
  short = quoted("2028-01-15", 0.0, 96.0, id: 0)
  (good, other) = (quoted("2029-01-15", 8.0, 104.0, id: 1), quoted("2029-01-15", 2.0, 95.0, id: 2))

  expect ids(Curve([short, good, other])) == [0, 1]
  expect ids(Curve([other, good, short])) == [0, 2]
  expect ids(Curve([short, good.with_price(7.0), other])) == [0, 2]
}

test "a whole market is fitted, whatever order it's typed in" {
  expect ids(Curve(smooth_market())) == [0, 1, 2, 3, 4, 5, 6, 7, 8]
  expect Curve(smooth_market().reversed()) == Curve(smooth_market())
}

test "no bonds make an empty curve" {
  expect Curve([]).end_day() == 0 and Curve([]).position_on(5) is none
}

test "a new price for one bond moves the curve only after the maturity before it" {
  changed = each(1..9)
  var bonds = smooth_market()
  before = Curve(bonds)
  bonds[changed] = bonds[changed].with_price(bonds[changed].clean_price - 0.5)
  after = Curve(bonds)
  preceding = bonds[changed - 1].maturity_day

  for day in 0..=preceding { expect after.discount(day) == before.discount(day) }
  expect after.discount(preceding + 1) < before.discount(preceding + 1)
}

test "a bond is fitted even after one whose discount factor is all but zero" {
  curve = Curve([
    quoted("2027-06-29", 0.0, 65.75, id: 0),
    quoted("2029-06-30", 0.125, 0.01, id: 1),
    quoted("2029-07-29", 0.0, 0.01, id: 2),
  ])
  expect ids(curve) == [0, 1, 2]
  expect curve.discount(curve.segments[1].end_day()) < F64.smallest_normal()
}
