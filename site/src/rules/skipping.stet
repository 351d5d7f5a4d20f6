// Skips the trades that are under the smallest, apart from those that are needed to keep the total
// risk left within its limit.
import ./entries { SmallestTrade }
import ./hedge { Hedge }
import ./offsets { Offset }

// Skips every small trade, and then makes them one at a time while that leaves too much. The total
// is added up afresh each time, so that it's the same to the last bit once the trades are booked.
pub fn skip_small_trades(usual: [Offset], hedge: Hedge) -> List<Offset> {
  proved require every offset in usual { offset.trade is :nothing | :usual(_) }

  claim result.size == usual.size
  claim every position, offset in result {
    is_allowed_outcome(usual[position], offset, hedge.smallest_trade)
  }

  // None is made if skipping them all stays within the limit, or leaves a risk with no figure.
  spec all_skipped = usual.map(offset => skipped_if_under(offset, hedge.smallest_trade))
  claim if result.any(offset => offset.trade is :needed(_)) { leaves_too_much(all_skipped) }

  positions = List.filled_by(usual.size, position => position)
  var offsets = usual.map(offset => skipped_if_under(offset, hedge.smallest_trade))
  while leaves_too_much(offsets) {
    invariant identical(offsets, all_skipped) or leaves_too_much(all_skipped)
    invariant offsets.size == usual.size
    invariant every position, offset in offsets {
      is_allowed_outcome(usual[position], offset, hedge.smallest_trade)
    }

    total = total_left(offsets)
    skipped = positions.filter(position => offsets[position].trade is :skipped)

    // Of two that tie, this is the first, which is the shorter bond.
    best = skipped.min_by(position => {
      lots_bought = usual[position].face_amount() / F64(hedge.lot)
      (total + lots_bought * usual[position].lot_risk).abs().ordered_bits()
    }) else break

    offsets[best] = Offset { ..usual[best], trade: :needed(usual[best].face_amount()) }
  }

  offsets
}

fn skipped_if_under(offset: Offset, smallest: SmallestTrade) -> Offset {
  if not (0.0 < offset.face_amount().abs() < F64(smallest)) { return offset }
  Offset { ..offset, trade: :skipped, risk_left: offset.per_basis_point }
}

// The most risk that the trades may leave in all, which is that of half a lot of every hedge bond.
pub fn risk_limit(offsets: [Offset]) -> F64 { offsets.sum(offset => offset.lot_risk.abs()) / 2.0 }

fn total_left(offsets: [Offset]) -> F64 { offsets.sum(offset => offset.risk_left) }

// A risk that has no figure isn't judged.
fn leaves_too_much(offsets: [Offset]) -> Bool {
  total = total_left(offsets)
  total.is_finite() and total.abs() > risk_limit(offsets)
}

// What may become of an offset whose trade was made whatever its size. A small trade is skipped,
// which leaves its bond's risk as it was, or is needed at that same size. Any other stays as it is.
pub spec fn is_allowed_outcome(before: Offset, after: Offset, smallest: SmallestTrade) -> Bool {
  is_small = before.is_trade() and before.face_amount().abs() < F64(smallest)
  match after.trade {
    :nothing | :usual(_) => not is_small and identical(after, before)
    :needed(amount) => is_small
      and identical(amount, before.face_amount())
      and identical(after, Offset { ..before, trade: after.trade })
    :skipped => is_small
      and identical(after, Offset { ..before, trade: :skipped, risk_left: before.per_basis_point })
  }
}
