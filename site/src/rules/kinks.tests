import ./bond { Bond }
import ./samples { DrawnBonds, bonds_of, day, priced_by, quoted, smooth_market }

const half_percent = 0.005

fn misquoted(errors: [(Int, F64)]) -> Curve {
  var bonds = smooth_market()
  for (id, error) in errors {
    bonds[id] = bonds[id].with_price(bonds[id].clean_price + error)
  }

  Curve(bonds)
}

fn doubted(curve: Curve, limit: F64 = half_percent) -> List<Int> {
  find_doubts(curve, limit).map(doubt => doubt.bond_id)
}

test "a smooth market has no doubtful quotes, even by a tight limit" {
  expect doubted(Curve(smooth_market()), limit: 0.001) == []
}

test "a steep curve isn't a kinked one" {
  steep = smooth_market()[..5].map(bond => priced_by(bond, t => (-0.01 * t * t).exp()))
  expect doubted(Curve(steep)) == []
}

test "one wrong quote is blamed and its neighbors aren't, wherever it is" {
  (id, error) = (each(0..9), each(-9.0, -4.0, 4.0, 9.0))
  expect doubted(misquoted([(id, error)])) == [id]
}

test "two wrong quotes are both found, the sharper kink first" {
  expect doubted(misquoted([(2, 1.0), (5, -9.0)])) == [5, 2]
}

test "a doubt has the size of the kink, and about the price that was meant" {
  flat = smooth_market().map(bond => priced_by(bond, t => (-0.04 * t).exp()))
  var bonds = copy flat
  bonds[3] = flat[3].with_price(flat[3].clean_price - 1.0)
  curve = Curve(bonds)
  [doubt] = find_doubts(curve, half_percent) else panic("there's one doubt")

  expect doubt.fair_price.is_near(flat[3].clean_price, 1e-9)
  expect doubt.kink.is_near(curve.segments[3].forward - 0.04, 1e-12)
  expect doubted(curve, limit: doubt.kink + 1e-6) == []
}

test "two bonds are too few to doubt" {
  expect doubted(Curve(misquoted([(1, -9.0)]).bonds()[..2])) == []
}

// Bonds with no coupon, one for each pair of a maturity and the forward rate that leads up to it.
fn with_forwards(steps: [(Int, F64)]) -> Curve {
  var bonds = List<Bond>(), price = 100.0, reached = 0
  for id, (days, forward) in steps {
    price *= (-forward * F64(days - reached) / 365.0).exp()
    reached = days
    maturity = day("2027-01-15").plus_days(days) else panic("it's in range")
    bonds.push(quoted("{maturity}", 0.0, price, id: id))
  }

  Curve(bonds)
}

test "three bonds are enough to doubt" {
  expect doubted(with_forwards([(365, 0.04), (730, 0.06), (1095, 0.02)])).size == 1
}

test "a last rate is judged by the line through the middles of the two before it" {
  // The middles are days 100, 400 and 700, so the line reaches 5% at the last.
  curve = with_forwards([(200, 0.03), (600, 0.04), (800, 0.06)])
  expect kink_at(curve.segments, 2).is_near(0.01, 1e-12)
}

test "of seven wrong quotes, the five with the sharpest kinks are named" {
  var bonds = with_forwards(List.filled_by(30, i => (365 * (i + 1), 0.04))).bonds()
  for wrong in 1..=7 {
    id = 4 * wrong - 1
    bonds[id] = bonds[id].with_price(bonds[id].clean_price * (1.0 - 0.01 * F64(wrong)))
  }

  expect doubted(Curve(bonds)) == [27, 23, 19, 15, 11]
}

test "whatever the quotes, each doubt is about a different bond of the curve" (drawn: DrawnBonds) {
  curve = Curve(bonds_of(drawn))
  ids = doubted(curve)
  expect Set.of(ids).size == ids.size and ids.all(id => curve.position_of(id) is not none)
}

// The other suspect for the first of the doubted bonds, in a market whose longest are 7 and 8.
fn suspect(doubted_ids: List<Int>) -> Int? {
  doubts = doubted_ids.map(bond_id => Doubt { bond_id, kink: 0.01, fair_price: 100.0 })
  other_suspect(Curve(smooth_market().reversed()), doubts, doubts[0])
}

test suspect {
  [8]    => 7
  [7]    => 8
  [7, 6] => 8
  [7, 8] => none
  [6]    => none
  [6, 7] => none
}
