// The bond trades that offset some payments and holdings. They're sized in sizing.stet, and then
// the small ones are skipped in skipping.stet.
import ./bond { Bond, Flow, face }
import ./hedge { Hedge }
import ./holdings { Holding }
import ./risk { Risk }
import ./sizing { usual_offsets }
import ./skipping { is_kept_or_skipped, skip_small_trades }

// `per_point` is the desk's gain when the bond's price rises by 1, and `per_basis_point` when
// its yield rises by 0.01%. `face_amount` is how much of it to buy, and is negative for a sale.
// `risk_left` is what `per_basis_point` becomes after that trade. One that `is_skipped`, for being
// too small, has a `face_amount` of 0. One that `is_needed` is as small, but is made to keep the
// total risk left within the limit. `lot_risk` is the risk of one lot of a hedge bond, and 0 for
// any other.
pub data Offset {
  bond: Bond,
  per_point: F64,
  per_basis_point: F64,
  face_amount: F64,
  risk_left: F64,
  lot_risk: F64,
  is_skipped: Bool = false,
  is_needed: Bool = false,
}

// What the trade brings in, with accrued interest.
pub fn Offset.proceeds(self) -> F64 { -@face_amount / face * @bond.dirty_price() }

pub fn Offset.is_trade(self) -> Bool { @face_amount != 0.0 }

// Has one offset for each bond of the curve, from the shortest to the longest.
pub fn offsets_for(
  risk: Risk,
  flows: [Flow],
  holdings: [Holding] = [],
  hedge: Hedge = Hedge {},
) -> List<Offset> {
  claim result.size == risk.curve.segments.size

  // Once any bond is marked, one that isn't is never traded.
  claim every position, offset in result {
    identical(offset.bond, risk.curve.segments[position].bond)
      and if offset.is_trade() { hedge.marked.is_empty() or hedge.marked.has(offset.bond.id) }
  }

  // A trade that's made is marked as needed just when it's under the smallest.
  claim every offset in result {
    offset.is_needed == (offset.is_trade() and offset.face_amount.abs() < F64(hedge.smallest_trade))
  }

  // One that's skipped leaves its bond's risk as it was.
  claim every offset in result {
    if offset.is_skipped {
      not offset.is_trade() and identical(offset.risk_left, offset.per_basis_point)
    }
  }

  // Skipping never leaves the total risk over the limit.
  spec total = result.sum(offset => offset.risk_left)
  claim if result.any(offset => offset.is_skipped) and total.is_finite() {
    not (total.abs() > result.sum(offset => offset.lot_risk.abs()) / 2.0)
  }

  skip_small_trades(usual_offsets(risk, flows, holdings, hedge), hedge)
}

// A trade that's under the smallest is skipped, or else is made at its usual size. Any other is as
// it would be with no smallest trade.
pub proof fn only_small_trades_are_skipped(
  risk: Risk,
  flows: [Flow],
  holdings: [Holding],
  hedge: Hedge,
  position: Size,
) {
  require position < risk.curve.segments.size

  spec with_none = Hedge { ..hedge, smallest_trade: 0 }

  claim if offsets_for(risk, flows, holdings: holdings, hedge: with_none) returns before {
    if offsets_for(risk, flows, holdings: holdings, hedge: hedge) returns after {
      is_kept_or_skipped(before[position], after[position], hedge.smallest_trade)
    }
  }
}
