// Works out each bond's risk, and the trade in whole lots that cancels it.
import ./bond { Flow, face }
import ./entries { Lot }
import ./hedge { Hedge, taken_on }
import ./holdings { Holding }
import ./lots
import ./offsets { Offset }
import ./risk { Risk }

const basis_point = 0.0001

// The offsets with every trade made, however small.
pub fn usual_offsets(risk: Risk, flows: [Flow], holdings: [Holding], hedge: Hedge) -> List<Offset> {
  (stakes, chosen) = (stakes_in(risk, flows, holdings), hedge.chosen(risk.curve))
  taken = taken_on(risk.curve, chosen, stakes.map(stake => stake.risk_after(0.0)))
  List.filled_by(stakes.size, position => {
    stake = stakes[position]
    face_amount = if chosen[position] { stake.trade(taken[position], hedge.lot) } else { 0.0 }
    Offset {
      bond: risk.curve.segments[position].bond,
      per_point: stake.per_point_after(0.0),
      per_basis_point: stake.risk_after(0.0),
      trade: if face_amount == 0.0 { :nothing } else { :usual(face_amount) },
      risk_left: stake.risk_after(face_amount),
      lot_risk: if chosen[position] { F64(hedge.lot) / face * stake.price_move } else { 0.0 },
    }
  })
}

// What the desk has riding on one quote. A holding of that very bond follows it alone, by just its
// face value, so it's kept in exact cents, apart from the sensitivity of all the `others`.
// `price_move` is the change in the bond's price when its yield rises by 0.01%.
data Stake { held_cents: i128, others: F64, price_move: F64 }

fn stakes_in(risk: Risk, flows: [Flow], holdings: [Holding]) -> List<Stake> {
  var held_cents = List.filled(risk.curve.segments.size, i128(0)), other_flows: List<Flow> = flows
  for held in holdings {
    match held.position_in(risk.curve) {
      some(position) => held_cents[position] += held.face_value.money.units
      none => other_flows += held.flows()
    }
  }

  sensitivities = risk.sensitivities(other_flows)
  List.filled_by(sensitivities.size, position => {
    quoted = risk.curve.segments[position].bond
    moved_price = quoted.with_yield_moved(basis_point)?.clean_price else F64.nan()
    Stake {
      held_cents: held_cents[position],
      others: sensitivities[position],
      price_move: moved_price - quoted.clean_price,
    }
  })
}

// Whole cents add up exactly, so booking a trade gives this same figure to the last bit.
fn Stake.per_point_after(self, bought: F64) -> F64 {
  @others + (F64(@held_cents) + bought * 100.0) / 100.0 / face
}

fn Stake.risk_after(self, bought: F64) -> F64 { @per_point_after(bought) * @price_move }

// The trade that cancels this bond's own risk, and what it has `taken` on from other bonds.
fn Stake.trade(self, taken: F64, lot: Lot) -> F64 {
  // An absurd price may not move at all, and even then its own risk has a trade. A move of 0 still
  // counts as a fall, so that the endless trade for another's risk goes the right way.
  per_point = if taken == 0.0 { @others } else { @others - taken / @price_move.abs() }
  lots.trade_toward(-per_point * face, @held_cents, lot)
}
