import ./samples { DrawnBonds, bonds_of, priced_by, smooth_market }

const half_percent = 0.005

fn misquoted(errors: [(Int, F64)]) -> Curve {
  var bonds = smooth_market()
  for (id, error) in errors {
    bonds[id] = bonds[id].with_price(bonds[id].clean_price + error)
  }

  Curve(bonds)
}

fn doubted(curve: Curve, limit: F64 = half_percent) -> List<Int> {
  find_doubts(curve, limit).map(doubt => doubt.bond_id)
}

test "a smooth market has no doubtful quotes, even by a tight limit" {
  expect doubted(Curve(smooth_market()), limit: 0.001) == []
}

test "a steep curve isn't a kinked one" {
  steep = smooth_market()[..5].map(bond => priced_by(bond, t => (-0.01 * t * t).exp()))
  expect doubted(Curve(steep)) == []
}

test "one wrong quote is blamed and its neighbors aren't, wherever it is" {
  (id, error) = (each(0..9), each(-9.0, -4.0, 4.0, 9.0))
  expect doubted(misquoted([(id, error)])) == [id]
}

test "two wrong quotes are both found, the sharper kink first" {
  expect doubted(misquoted([(2, 1.0), (5, -9.0)])) == [5, 2]
}

test "a doubt has the size of the kink, and about the price that was meant" {
  flat = smooth_market().map(bond => priced_by(bond, t => (-0.04 * t).exp()))
  var bonds = copy flat
  bonds[3] = flat[3].with_price(flat[3].clean_price - 1.0)
  curve = Curve(bonds)
  [doubt] = find_doubts(curve, half_percent) else panic("there's one doubt")

  expect doubt.fair_price.is_near(flat[3].clean_price, 1e-9)
  expect doubt.kink.is_near(curve.segments[3].forward - 0.04, 1e-12)
  expect doubted(curve, limit: doubt.kink + 1e-6) == []
}

test "two bonds are too few to doubt" {
  expect doubted(Curve(misquoted([(1, -9.0)]).bonds()[..2])) == []
}

test "whatever the quotes, each doubt is about a different bond of the curve" (drawn: DrawnBonds) {
  curve = Curve(bonds_of(drawn))
  ids = doubted(curve)
  expect Set.of(ids).size == ids.size and ids.all(id => curve.position_of(id) is not none)
}
