// The bond trades that offset some payments and holdings. They're sized in sizing.stet, and then
// the small ones are skipped in skipping.stet.
import ./bond { Bond, Flow, face }
import ./hedge { Hedge }
import ./holdings { Holding }
import ./risk { Risk }
import ./sizing { usual_offsets }
import ./skipping { is_allowed_outcome, skip_small_trades }

// How much of a bond to buy, which is negative for a sale.
pub type FaceAmount = F64 where it != 0.0

// What became of a bond's trade.
pub type Trade =
  // It isn't a hedge bond, or its trade rounds to no lots.
  | nothing
  // It's made, and isn't under the smallest trade.
  | usual(FaceAmount)
  // It's under the smallest, but is made to keep the total risk left within the limit.
  | needed(FaceAmount)
  // It's under the smallest, and isn't made.
  | skipped

// `per_point` is the desk's gain when the bond's price rises by 1, and `per_basis_point` when its
// yield rises by 0.01%. `risk_left` is what that becomes after the trade. `lot_risk` is the risk of
// one lot of a hedge bond, and 0 for any other.
pub data Offset {
  bond: Bond,
  per_point: F64,
  per_basis_point: F64,
  trade: Trade,
  risk_left: F64,
  lot_risk: F64,
}

pub fn Offset.is_trade(self) -> Bool {
  claim result == (@face_amount() != 0.0)

  @trade is :usual(_) | :needed(_)
}

pub fn Offset.face_amount(self) -> F64 {
  match @trade {
    :usual(amount) | :needed(amount) => amount
    :nothing | :skipped => 0.0
  }
}

// What the trade brings in, with accrued interest.
pub fn Offset.proceeds(self) -> F64 { -@face_amount() / face * @bond.dirty_price() }

// Has one offset for each bond of the curve, from the shortest to the longest.
pub fn offsets_for(
  risk: Risk,
  flows: [Flow],
  holdings: [Holding] = [],
  hedge: Hedge = Hedge {},
) -> List<Offset> {
  claim result.size == risk.curve.segments.size

  // Once any bond is marked, one that isn't is never traded.
  claim every position, offset in result {
    identical(offset.bond, risk.curve.segments[position].bond)
      and if offset.is_trade() { hedge.marked.is_empty() or hedge.marked.has(offset.bond.id) }
  }

  // A trade that's made is marked as needed just when it's under the smallest.
  claim every offset in result {
    (offset.trade is :needed(_))
      == (offset.is_trade() and offset.face_amount().abs() < F64(hedge.smallest_trade))
  }

  // One that's skipped leaves its bond's risk as it was.
  claim every offset in result {
    if offset.trade is :skipped {
      not offset.is_trade() and identical(offset.risk_left, offset.per_basis_point)
    }
  }

  // Skipping never leaves the total risk over the limit.
  spec total = result.sum(offset => offset.risk_left)
  claim if result.any(offset => offset.trade is :skipped) and total.is_finite() {
    not (total.abs() > result.sum(offset => offset.lot_risk.abs()) / 2.0)
  }

  skip_small_trades(usual_offsets(risk, flows, holdings, hedge), hedge)
}

// A trade that's under the smallest is skipped, or else is made at its usual size. Any other is as
// it would be with no smallest trade.
pub proof fn only_small_trades_are_skipped(
  risk: Risk,
  flows: [Flow],
  holdings: [Holding],
  hedge: Hedge,
  position: Size,
) {
  require position < risk.curve.segments.size

  spec with_none = Hedge { ..hedge, smallest_trade: 0 }

  claim if offsets_for(risk, flows, holdings: holdings, hedge: with_none) returns before {
    if offsets_for(risk, flows, holdings: holdings, hedge: hedge) returns after {
      is_allowed_outcome(before[position], after[position], hedge.smallest_trade)
    }
  }
}
