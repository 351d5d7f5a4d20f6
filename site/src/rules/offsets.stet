// The bond trades that offset some payments and holdings, and a trial of how well they do it.
import ./bond { Bond, Flow, face }
import ./curve { Curve }
import ./entries { Lot, SmallestTrade }
import ./hedge { Hedge, taken_on }
import ./holdings { Holding }
import ./lots
import ./risk { Risk }

const basis_point = 0.0001

// `per_point` is the desk's gain when the bond's price rises by 1, and `per_basis_point` when
// its yield rises by 0.01%. `face_amount` is how much of it to buy, and is negative for a sale.
// `risk_left` is what `per_basis_point` becomes after that trade. One that `is_skipped`, for being
// too small, has a `face_amount` of 0. One that `is_needed` is as small, but is made to keep the
// total risk left within the limit. `lot_risk` is the risk of one lot of a hedge bond, and 0 for
// any other.
pub data Offset {
  bond: Bond,
  per_point: F64,
  per_basis_point: F64,
  face_amount: F64,
  risk_left: F64,
  lot_risk: F64,
  is_skipped: Bool = false,
  is_needed: Bool = false,
}

// What the trade brings in, with accrued interest.
pub fn Offset.proceeds(self) -> F64 { -@face_amount / face * @bond.dirty_price() }

pub fn Offset.is_trade(self) -> Bool { @face_amount != 0.0 }

fn Offset.skipped_if_under(self, smallest: SmallestTrade) -> Offset {
  if not (0.0 < @face_amount.abs() < F64(smallest)) { return self }
  Offset { ..self, face_amount: 0.0, risk_left: @per_basis_point, is_skipped: true }
}

// The most risk that the trades may leave in all, which is that of half a lot of every hedge bond.
pub fn risk_limit(offsets: [Offset]) -> F64 { offsets.sum(offset => offset.lot_risk.abs()) / 2.0 }

fn total_left(offsets: [Offset]) -> F64 { offsets.sum(offset => offset.risk_left) }

// A risk that has no figure isn't judged.
fn leaves_too_much(offsets: [Offset]) -> Bool {
  total = total_left(offsets)
  total.is_finite() and total.abs() > risk_limit(offsets)
}

// Has one offset for each bond of the curve, from the shortest to the longest.
pub fn offsets_for(
  risk: Risk,
  flows: [Flow],
  holdings: [Holding] = [],
  hedge: Hedge = Hedge {},
) -> List<Offset> {
  claim result.size == risk.curve.segments.size

  // Once any bond is marked, one that isn't is never traded.
  claim every position, offset in result {
    identical(offset.bond, risk.curve.segments[position].bond)
      and if offset.is_trade() { hedge.marked.is_empty() or hedge.marked.has(offset.bond.id) }
  }

  // A trade that's made is marked as needed just when it's under the smallest.
  claim every offset in result {
    offset.is_needed == (offset.is_trade() and offset.face_amount.abs() < F64(hedge.smallest_trade))
  }

  // One that's skipped leaves its bond's risk as it was.
  claim every offset in result {
    if offset.is_skipped {
      not offset.is_trade() and identical(offset.risk_left, offset.per_basis_point)
    }
  }

  // Skipping never leaves the total risk over the limit.
  spec total = result.sum(offset => offset.risk_left)
  claim if result.any(offset => offset.is_skipped) and total.is_finite() {
    not (total.abs() > result.sum(offset => offset.lot_risk.abs()) / 2.0)
  }

  skip_small_trades(usual_offsets(risk, flows, holdings, hedge), hedge)
}

// The offsets with every trade made, however small.
fn usual_offsets(risk: Risk, flows: [Flow], holdings: [Holding], hedge: Hedge) -> List<Offset> {
  (stakes, chosen) = (stakes_in(risk, flows, holdings), hedge.chosen(risk.curve))
  taken = taken_on(risk.curve, chosen, stakes.map(stake => stake.risk_after(0.0)))
  List.filled_by(stakes.size, position => {
    stake = stakes[position]
    face_amount = if chosen[position] { stake.trade(taken[position], hedge.lot) } else { 0.0 }
    Offset {
      bond: risk.curve.segments[position].bond,
      per_point: stake.per_point_after(0.0),
      per_basis_point: stake.risk_after(0.0),
      face_amount,
      risk_left: stake.risk_after(face_amount),
      lot_risk: if chosen[position] { F64(hedge.lot) / face * stake.price_move } else { 0.0 },
    }
  })
}

// Skips every small trade, and then makes them one at a time while that leaves too much. The total
// is added up afresh each time, so that it's the same to the last bit once the trades are booked.
fn skip_small_trades(usual: [Offset], hedge: Hedge) -> List<Offset> {
  proved require every offset in usual { not offset.is_skipped and not offset.is_needed }

  claim result.size == usual.size
  claim every position, offset in result {
    is_kept_or_skipped(usual[position], offset, hedge.smallest_trade)
  }

  // None is made if skipping them all stays within the limit, or leaves a risk with no figure.
  spec all_skipped = usual.map(offset => offset.skipped_if_under(hedge.smallest_trade))
  claim if result.any(offset => offset.is_needed) { leaves_too_much(all_skipped) }

  positions = List.filled_by(usual.size, position => position)
  var offsets = usual.map(offset => offset.skipped_if_under(hedge.smallest_trade))
  while leaves_too_much(offsets) {
    invariant identical(offsets, all_skipped) or leaves_too_much(all_skipped)
    invariant offsets.size == usual.size
    invariant every position, offset in offsets {
      is_kept_or_skipped(usual[position], offset, hedge.smallest_trade)
    }

    total = total_left(offsets)
    skipped = positions.filter(position => offsets[position].is_skipped)

    // Of two that tie, this is the first, which is the shorter bond.
    best = skipped.min_by(position => {
      lots_bought = usual[position].face_amount / F64(hedge.lot)
      (total + lots_bought * usual[position].lot_risk).abs().ordered_bits()
    }) else break

    offsets[best] = Offset { ..usual[best], is_needed: true }
  }

  offsets
}

// A trade that's under the smallest is skipped, or else is made at its usual size. Any other is as
// it would be with no smallest trade.
pub proof fn only_small_trades_are_skipped(
  risk: Risk,
  flows: [Flow],
  holdings: [Holding],
  hedge: Hedge,
  position: Size,
) {
  require position < risk.curve.segments.size

  spec with_none = Hedge { ..hedge, smallest_trade: 0 }

  claim if offsets_for(risk, flows, holdings: holdings, hedge: with_none) returns before {
    if offsets_for(risk, flows, holdings: holdings, hedge: hedge) returns after {
      is_kept_or_skipped(before[position], after[position], hedge.smallest_trade)
    }
  }
}

spec fn is_kept_or_skipped(before: Offset, after: Offset, smallest: SmallestTrade) -> Bool {
  if before.is_trade() and before.face_amount.abs() < F64(smallest) {
    skipped = Offset {
      ..before,
      face_amount: 0.0,
      risk_left: before.per_basis_point,
      is_skipped: true,
    }

    identical(after, skipped) or identical(after, Offset { ..before, is_needed: true })
  } else {
    identical(after, before) and not after.is_skipped
  }
}

// What the desk has riding on one quote. A holding of that very bond follows it alone, by just its
// face value, so it's kept in exact cents, apart from the sensitivity of all the `others`.
// `price_move` is the change in the bond's price when its yield rises by 0.01%.
data Stake { held_cents: i128, others: F64, price_move: F64 }

fn stakes_in(risk: Risk, flows: [Flow], holdings: [Holding]) -> List<Stake> {
  var held_cents = List.filled(risk.curve.segments.size, i128(0)), other_flows: List<Flow> = flows
  for held in holdings {
    match held.position_in(risk.curve) {
      some(position) => held_cents[position] += held.face_value.money.units
      none => other_flows += held.flows()
    }
  }

  sensitivities = risk.sensitivities(other_flows)
  List.filled_by(sensitivities.size, position => {
    quoted = risk.curve.segments[position].bond
    moved_price = quoted.with_yield_moved(basis_point)?.clean_price else F64.nan()
    Stake {
      held_cents: held_cents[position],
      others: sensitivities[position],
      price_move: moved_price - quoted.clean_price,
    }
  })
}

// Whole cents add up exactly, so booking a trade gives this same figure to the last bit.
fn Stake.per_point_after(self, bought: F64) -> F64 {
  @others + (F64(@held_cents) + bought * 100.0) / 100.0 / face
}

fn Stake.risk_after(self, bought: F64) -> F64 { @per_point_after(bought) * @price_move }

// The trade that cancels this bond's own risk, and what it has `taken` on from other bonds.
fn Stake.trade(self, taken: F64, lot: Lot) -> F64 {
  // An absurd price may not move at all, and even then its own risk has a trade. A move of 0 still
  // counts as a fall, so that the endless trade for another's risk goes the right way.
  per_point = if taken == 0.0 { @others } else { @others - taken / @price_move.abs() }
  lots.trade_toward(-per_point * face, @held_cents, lot)
}

// The gains on the payments, on the holdings and on their offsets.
pub data Trial { payments: F64, holdings: F64, offsets: F64 }

// Moves every bond's yield by `shift`, and builds the whole curve again. It's none if the moved
// prices don't all fit.
pub fn try_yield_shift(
  curve: Curve,
  flows: [Flow],
  offsets: [Offset],
  shift: F64,
  holdings: [Holding] = [],
) -> Trial? {
  var moved_bonds = List<Bond>(), gain = 0.0
  for offset in offsets {
    moved = try offset.bond.with_yield_moved(shift)
    gain += offset.face_amount / face * (moved.clean_price - offset.bond.clean_price)
    moved_bonds.push(moved)
  }

  moved_curve = Curve(moved_bonds)
  if moved_curve.segments.size != curve.segments.size { return none }
  held_flows = holdings.flat_map(held => held.flows())
  Trial {
    payments: moved_curve.value(flows) - curve.value(flows),
    holdings: moved_curve.value(held_flows) - curve.value(held_flows),
    offsets: gain,
  }
}
