// Adds the trades to the holdings.
import ./entries { Amount, Money }
import ./offsets { Offset }
import ./sheet { BondRow, HoldingRow, Sheet }

const trillion = 1_000_000_000_000

// The trade in this bond would take a face value past a trillion.
pub data TooLarge { bond_id: Int }

// The sheet's holdings once all the trades in its own `offsets` are booked.
pub fn holdings_after(sheet: Sheet, offsets: [Offset]) -> List<HoldingRow> {
  var rows = copy sheet.holdings
  for offset in offsets {
    if not offset.is_trade() { continue }
    bond_id = offset.bond.id
    bought = offset.face_amount().to_int(-2 * trillion, 2 * trillion) else fail TooLarge { bond_id }
    if not add_trade(edit rows, sheet.bonds[bond_id], Money.units(bought * 100)) {
      fail TooLarge { bond_id }
    }
  }

  rows
}

// Returns false if there isn't room for it.
fn add_trade(edit rows: List<HoldingRow>, quoted: BondRow, bought: Money) -> Bool {
  spec at = (old rows).find_where(row => holds(row, quoted)) else (old rows).size
  spec before = (old rows).get(at)?.face_value?.money.units else 0

  // It goes to the first holding of that bond, or else to a new row, and touches no other.
  claim result == (-100 * trillion <= before + bought.units <= 100 * trillion)
  claim if result {
    rows.size == max((old rows).size, at + 1)
      and rows[at].maturity == quoted.maturity
      and rows[at].coupon == quoted.coupon
      and rows[at].face_value?.money.units == before + bought.units
      and every i, other in old rows { i == at or rows[i] == other }
  } else {
    rows == old rows
  }

  position = rows.find_where(row => holds(row, quoted)) else rows.size
  money = (rows.get(position)?.face_value?.money else 0) + bought
  if not -1_000_000_000_000 <= money <= 1_000_000_000_000 { return false }

  row = HoldingRow {
    maturity: quoted.maturity,
    coupon: quoted.coupon,
    face_value: Amount { money },
  }

  if position < rows.size { rows[position] = row } else { rows.push(row) }
  true
}

// A holding of a bond that's in the curve is counted as soon as it has a face value.
fn holds(row: HoldingRow, quoted: BondRow) -> Bool {
  claim result
    == (row.face_value is not none
      and (row.maturity, row.coupon) == (quoted.maturity, quoted.coupon))

  row.maturity == quoted.maturity and row.coupon == quoted.coupon and row.face_value is not none
}
