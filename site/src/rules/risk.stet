// How the value of some payments follows each bond's quote.
import ./bond { Flow }
import ./curve { Curve }

// The curve is pinned by the logarithm of the discount factor at each maturity, and an exposure is
// how fast a value moves with one of those. A bond has none to the maturities after its own.
pub type Risk { pub readonly curve: Curve, bond_exposures: List<List<F64>> }
  claim @bond_exposures.size == @curve.segments.size

pub fn Risk.new(curve: Curve) -> Risk {
  Risk {
    curve,
    bond_exposures: curve.segments.map(segment => exposures(curve, segment.bond.flows)),
  }
}

// For each bond in the curve, how much the value of `flows` rises when that bond's price rises by 1
// and the others stay put. The same number is how many hundreds of that bond's face value move just
// as the flows do, so selling that many offsets them.
//
// Only the longest bond can match an exposure to the last maturity. Its coupons then add to the
// earlier ones, which is why this works back from the end.
pub fn Risk.sensitivities(self, flows: [Flow]) -> List<F64> {
  claim result.size == @curve.segments.size

  // Payments don't follow the quote of a bond whose segment starts after the last of them.
  claim every position in 1..result.size {
    if are_due_by(flows, @curve.segments[position - 1].end_day()) { result[position] == 0.0 }
  }

  proof curve.maturities_differ(@curve)
  var unmatched = exposures(@curve, flows)
  var found = List.filled(unmatched.size, 0.0)
  for position, own in reverse @bond_exposures {
    invariant every later in 1..found.size {
      if are_due_by(flows, @curve.segments[later - 1].end_day()) {
        unmatched[later] == 0.0 and found[later] == 0.0
      }
    }

    if unmatched[position] == 0.0 { continue }
    found[position] = unmatched[position] / own[position]
    for earlier in 0..position { unmatched[earlier] -= found[position] * own[earlier] }
  }

  found
}

pub spec fn are_due_by(flows: [Flow], day: Int) -> Bool {
  every flow in flows { flow.day <= day }
}

// A payment's exposure is shared between the two ends of its segment, by how near it is to each.
fn exposures(curve: Curve, flows: [Flow]) -> List<F64> {
  claim result.size == curve.segments.size
  claim every position in 1..result.size {
    if are_due_by(flows, curve.segments[position - 1].end_day()) { result[position] == 0.0 }
  }

  var found = List.filled(curve.segments.size, 0.0)
  for flow in flows {
    position = curve.position_on(flow.day) else continue
    segment = curve.segments[position]
    along = F64(flow.day - segment.start_day) / F64(segment.end_day() - segment.start_day)
    value = flow.amount * curve.discount(flow.day)
    found[position] += along * value
    if position > 0 { found[position - 1] += (1.0 - along) * value }
  }

  found
}

// The positions of up to `count` sensitivities that aren't zero, the largest first whichever its
// sign.
pub fn main_drivers(sensitivities: [F64], count: Size) -> List<Int> {
  var positions = List.filled_by(sensitivities.size, position => position)
  positions.retain(position => sensitivities[position] != 0.0)
  positions.sort_by(position => (-sensitivities[position].abs()).ordered_bits())
  positions.truncate(min(count, positions.size))
  positions
}
