// Everything that the trader has typed. A row may be half filled, and is known by its position.
import json { Json }
import time
import ./entries { Amount, Coupon, Lot, Price, SmallestTrade }
import ./schedule { Convention, Day }

// `is_made_up` marks a price that came with the example, and that she hasn't yet changed.
// `is_marked` is her choice of the bond to hedge with.
pub data BondRow {
  is_included: Bool = true,
  maturity: Day? = none,
  coupon: Coupon? = none,
  price: Price? = none,
  is_made_up: Bool = false,
  is_marked: Bool = false,
} where not is_made_up or price is not none

pub data PaymentRow { label: Text = "", date: Day? = none, amount: Amount? = none }

// A bond that the desk holds. Its face value is negative if the desk is short.
pub data HoldingRow { maturity: Day? = none, coupon: Coupon? = none, face_value: Amount? = none }

pub type KinkLimit = Int where 1 <= it <= 1000

pub data Sheet {
  settlement: Day,
  convention: Convention = Convention {},
  kink_limit_bp: KinkLimit = 50,
  bonds: List<BondRow> = [],
  payments: List<PaymentRow> = [],
  holdings: List<HoldingRow> = [],
  lot: Lot = 1,
  smallest_trade: SmallestTrade = 0,
}

pub Sheet is Json

pub fn BondRow.is_blank(self) -> Bool { @maturity is none and @coupon is none and @price is none }

pub fn PaymentRow.is_blank(self) -> Bool { @label.is_blank() and @date is none and @amount is none }

pub fn HoldingRow.is_blank(self) -> Bool { self == HoldingRow {} }

// A blank row may be dropped, so none that has an entry can count as one.
claim every row: BondRow {
  row.is_blank() == (row == BondRow { is_included: row.is_included, is_marked: row.is_marked })
}

claim every row: PaymentRow {
  row.is_blank() == (row.label.is_blank() and row == PaymentRow { label: row.label })
}

pub fn Sheet.made_up_quotes(self) -> Int { @bonds.count(row => row.is_made_up) }

// A position past the end adds rows, and blank rows at the end are dropped.
pub fn Sheet.put_bond(edit self, position: Size, row: BondRow) {
  spec was = (old @bonds).get(position) else BondRow {}

  // The row is kept as it's typed, and no other is touched. One that's cleared is as good as new.
  claim BondRow { ..(@bonds.get(position) else BondRow {}), is_made_up: false }
    == if row.is_blank() { BondRow {} } else { BondRow { ..row, is_made_up: false } }

  // Only a new price takes the mark off a made-up quote, and no edit puts it on.
  claim (@bonds.get(position) else BondRow {}).is_made_up
    == (was.is_made_up and row.price == was.price)
  claim every i, other in old @bonds { i == position or other.is_blank() or @bonds.get(i) == other }
  claim every i, other in @bonds {
    i == position or other.is_blank() or (old @bonds).get(i) == other
  }

  claim identical(self, Sheet { ..old self, bonds: @bonds })

  claim every day: Int {
    if (old self).matures_after(position, day) and row.matures_after(@settlement, day) {
      agree_through(old self, self, day)
    }
  }

  while @bonds.size <= position { @bonds.push(BondRow {}) }
  is_made_up = @bonds[position].is_made_up and row.price == @bonds[position].price
  @bonds[position] = if row.is_blank() { BondRow {} } else { BondRow { ..row, is_made_up } }
  while @bonds.last()?.is_blank() else false { @bonds.pop() }
}

pub fn Sheet.put_payment(edit self, position: Size, row: PaymentRow) {
  claim (@payments.get(position) else PaymentRow {})
    == if row.is_blank() { PaymentRow {} } else { row }
  claim every i, other in old @payments {
    i == position or other.is_blank() or @payments.get(i) == other
  }

  claim every i, other in @payments {
    i == position or other.is_blank() or (old @payments).get(i) == other
  }

  claim identical(self, Sheet { ..old self, payments: @payments })

  while @payments.size <= position { @payments.push(PaymentRow {}) }
  @payments[position] = if row.is_blank() { PaymentRow {} } else { row }
  while @payments.last()?.is_blank() else false { @payments.pop() }
}

pub fn Sheet.put_holding(edit self, position: Size, row: HoldingRow) {
  claim (@holdings.get(position) else HoldingRow {}) == row
  claim every i, other in old @holdings {
    i == position or other.is_blank() or @holdings.get(i) == other
  }

  claim every i, other in @holdings {
    i == position or other.is_blank() or (old @holdings).get(i) == other
  }

  claim identical(self, Sheet { ..old self, holdings: @holdings })

  while @holdings.size <= position { @holdings.push(HoldingRow {}) }
  @holdings[position] = row
  while @holdings.last()?.is_blank() else false { @holdings.pop() }
}

pub fn Sheet.remove_bond(edit self, position: Size) {
  claim if position < old @bonds.size {
    @bonds == old @bonds[..position] + old @bonds[position + 1..]
  } else {
    @bonds == old @bonds
  }

  claim identical(self, Sheet { ..old self, bonds: @bonds })

  claim every day: Int {
    if (old self).matures_after(position, day) { agree_through(old self, self, day) }
  }

  if position < @bonds.size { @bonds.remove(position) }
}

pub fn Sheet.remove_payment(edit self, position: Size) {
  claim if position < old @payments.size {
    @payments == old @payments[..position] + old @payments[position + 1..]
  } else {
    @payments == old @payments
  }

  claim identical(self, Sheet { ..old self, payments: @payments })

  if position < @payments.size { @payments.remove(position) }
}

pub fn Sheet.remove_holding(edit self, position: Size) {
  claim if position < old @holdings.size {
    @holdings == old @holdings[..position] + old @holdings[position + 1..]
  } else {
    @holdings == old @holdings
  }

  claim identical(self, Sheet { ..old self, holdings: @holdings })

  if position < @holdings.size { @holdings.remove(position) }
}

// The sort is stable, so of two bonds with one maturity, the same one stays in the curve.
pub fn Sheet.sort_bonds(edit self) {
  claim is_permutation(@bonds, old @bonds.filter(row => not row.is_blank()))
  claim @made_up_quotes() == (old self).made_up_quotes()
  claim identical(self, Sheet { ..old self, bonds: @bonds })

  @bonds.retain(row => not row.is_blank())
  @bonds.sort_by(row => row.maturity?.day_number() else Int.max_value())
}

// Whether two sheets have the same ticked bonds up to `day` days after settlement, in whatever
// rows. Their curves are then the same up to there (quotes.long_rows_leave_the_short_end).
pub spec fn agree_through(a: Sheet, b: Sheet, day: Int) -> Bool {
  a.settlement == b.settlement
    and a.convention == b.convention
    and every short in 1..=day { identical(a.ticked_for(short), b.ticked_for(short)) }
}

// Whether two sheets differ in nothing but their holdings, marks, lot and smallest trade.
pub spec fn differ_only_in_hedge(a: Sheet, b: Sheet) -> Bool {
  identical(b, Sheet {
    ..a,
    bonds: b.bonds,
    holdings: b.holdings,
    lot: b.lot,
    smallest_trade: b.smallest_trade,
  })
    and a.bonds.size == b.bonds.size
    and every i, row in a.bonds {
      b.bonds[i] == BondRow { ..row, is_marked: b.bonds[i].is_marked }
    }
}

// The ticked rows that mature on `day`, from the top down.
pub spec fn Sheet.ticked_for(self, day: Int) -> [BondRow] {
  @bonds.filter(row => row.is_ticked_for(@settlement, day))
}

pub spec fn BondRow.is_ticked_for(self, settlement: Day, day: Int) -> Bool {
  @is_included and @maturity is some(maturity) and time.days_between(settlement, maturity) == day
}

// A row that has no maturity counts too, and so does one that's past the end.
pub spec fn Sheet.matures_after(self, position: Int, day: Int) -> Bool {
  if @bonds.get(position) is some(row) { row.matures_after(@settlement, day) }
}

pub spec fn BondRow.matures_after(self, settlement: Day, day: Int) -> Bool {
  if @maturity is some(maturity) { time.days_between(settlement, maturity) > day }
}
