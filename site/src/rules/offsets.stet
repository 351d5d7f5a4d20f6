// The bond trades that offset some payments and holdings, and a trial of how well they do it.
import ./bond { Bond, Flow, face }
import ./curve { Curve }
import ./entries { Lot }
import ./holdings { Holding }
import ./lots
import ./risk { Risk }

const basis_point = 0.0001

// `per_point` is the desk's gain when the bond's price rises by 1, and `per_basis_point` when
// its yield rises by 0.01%. `face_amount` is how much of it to buy, and is negative for a sale.
pub data Offset { bond: Bond, per_point: F64, per_basis_point: F64, face_amount: F64 }

// What the trade brings in, with accrued interest.
pub fn Offset.proceeds(self) -> F64 { -@face_amount / face * @bond.dirty_price() }

// Has one offset for each bond of the curve, from the shortest to the longest.
pub fn offsets_for(
  risk: Risk,
  flows: [Flow],
  holdings: [Holding] = [],
  lot: Lot = 1,
) -> List<Offset> {
  // A holding of one of the curve's bonds follows that quote alone, by just its face value. So it's
  // counted in exact cents, and only the others are taken apart into what they pay.
  var held_cents = List.filled(risk.curve.segments.size, i128(0)), all_flows: List<Flow> = flows
  for held in holdings {
    match held.position_in(risk.curve) {
      some(position) => held_cents[position] += held.face_value.money.units
      none => all_flows += held.flows()
    }
  }

  sensitivities = risk.sensitivities(all_flows)
  List.filled_by(sensitivities.size, position => {
    held = risk.curve.segments[position].bond
    per_point = sensitivities[position] + F64(held_cents[position]) / 100.0 / face
    moved_price = held.with_yield_moved(basis_point)?.clean_price else F64.nan()
    Offset {
      bond: held,
      per_point,
      per_basis_point: per_point * (moved_price - held.clean_price),
      face_amount: lots.trade_toward(-sensitivities[position] * face, held_cents[position], lot),
    }
  })
}

// The gains on the payments, on the holdings and on their offsets.
pub data Trial { payments: F64, holdings: F64, offsets: F64 }

// Moves every bond's yield by `shift`, and builds the whole curve again. It's none if the moved
// prices don't all fit.
pub fn try_yield_shift(
  curve: Curve,
  flows: [Flow],
  offsets: [Offset],
  shift: F64,
  holdings: [Holding] = [],
) -> Trial? {
  var moved_bonds = List<Bond>(), gain = 0.0
  for offset in offsets {
    moved = try offset.bond.with_yield_moved(shift)
    gain += offset.face_amount / face * (moved.clean_price - offset.bond.clean_price)
    moved_bonds.push(moved)
  }

  moved_curve = Curve(moved_bonds)
  if moved_curve.segments.size != curve.segments.size { return none }
  held_flows = holdings.flat_map(held => held.flows())
  Trial {
    payments: moved_curve.value(flows) - curve.value(flows),
    holdings: moved_curve.value(held_flows) - curve.value(held_flows),
    offsets: gain,
  }
}
