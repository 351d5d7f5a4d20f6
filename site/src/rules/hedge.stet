// Which bonds the desk trades, and how they take on the risk of the rest.
import ./curve { Curve }
import ./entries { Lot, SmallestTrade }
import ./sheet { Sheet }

// `marked` has the positions of the marked rows, which are their bonds' ids.
pub data Hedge { marked: List<Int> = [], lot: Lot = 1, smallest_trade: SmallestTrade = 0 }

pub fn hedge_of(sheet: Sheet) -> Hedge {
  claim result.lot == sheet.lot and result.smallest_trade == sheet.smallest_trade
  claim every id: Int {
    result.marked.has(id) == (sheet.bonds.get(id)?.is_marked else false)
  }

  var marked = List<Int>()
  for position, row in sheet.bonds {
    if row.is_marked { marked.push(position) }
  }

  Hedge { marked, lot: sheet.lot, smallest_trade: sheet.smallest_trade }
}

// For each bond of the curve, whether it's a hedge bond.
pub fn Hedge.chosen(self, curve: Curve) -> List<Bool> {
  curve.segments.map(segment => @marked.is_empty() or @marked.has(segment.bond.id))
}

// The marked rows that can't be traded, since they aren't in the curve.
pub fn Hedge.outside(self, curve: Curve) -> List<Int> {
  @marked.filter(id => curve.position_of(id) is none)
}

// For each bond of the curve, how much of the other bonds' `risks` it takes on.
pub fn taken_on(curve: Curve, chosen: [Bool], risks: [F64]) -> List<F64> {
  require chosen.size == curve.segments.size, risks.size == chosen.size

  claim result.size == chosen.size

  days = curve.segments.map(segment => segment.end_day())
  var taken = List.filled(chosen.size, 0.0)
  for position, risk in risks {
    if chosen[position] { continue }
    match nearest_on_each_side(chosen, position) {
      (some(shorter), some(longer)) => {
        along = F64(days[position] - days[shorter]) / F64(days[longer] - days[shorter])
        taken[shorter] += (1.0 - along) * risk
        taken[longer] += along * risk
      }
      (some(only), none) | (none, some(only)) => taken[only] += risk
      (none, none) => {}
    }
  }

  taken
}

fn nearest_on_each_side(chosen: [Bool], position: Size) -> (Size?, Size?) {
  require position < chosen.size

  claim if result.0 is some(shorter) { shorter < position and chosen[shorter] }
  claim if result.1 is some(longer) { position < longer < chosen.size and chosen[longer] }
  claim every other in 0..position {
    if chosen[other] { result.0 is some(shorter) and other <= shorter }
  }

  claim every other in position + 1..chosen.size {
    if chosen[other] { result.1 is some(longer) and longer <= other }
  }

  longer = chosen[position + 1..].find(true).map(further => Size(position + 1 + further))
  (chosen[..position].find_last_where(is_chosen => is_chosen), longer)
}
