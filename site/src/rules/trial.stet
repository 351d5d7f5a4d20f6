// The slider's trial of how well the offsets do when every yield moves.
import ./bond { Bond, Flow, face }
import ./curve { Curve }
import ./holdings { Holding }
import ./offsets { Offset }

// The gains on the payments, on the holdings and on their offsets.
pub data Trial { payments: F64, holdings: F64, offsets: F64 }

// Moves every bond's yield by `shift`, and builds the whole curve again. It's none if the moved
// prices don't all fit.
pub fn try_yield_shift(
  curve: Curve,
  flows: [Flow],
  offsets: [Offset],
  shift: F64,
  holdings: [Holding] = [],
) -> Trial? {
  var moved_bonds = List<Bond>(), gain = 0.0
  for offset in offsets {
    moved = try offset.bond.with_yield_moved(shift)
    gain += offset.face_amount() / face * (moved.clean_price - offset.bond.clean_price)
    moved_bonds.push(moved)
  }

  moved_curve = Curve(moved_bonds)
  if moved_curve.segments.size != curve.segments.size { return none }
  held_flows = holdings.flat_map(held => held.flows())
  Trial {
    payments: moved_curve.value(flows) - curve.value(flows),
    holdings: moved_curve.value(held_flows) - curve.value(held_flows),
    offsets: gain,
  }
}
