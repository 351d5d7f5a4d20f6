// Which of the desk's payments the curve can value, and what they're worth.
import time
import ./bond { Flow }
import ./curve { Curve }
import ./quotes { curve_of }
import ./schedule { Day }
import ./sheet { PaymentRow, Sheet, differ_only_in_hedge }

pub type Outlook = blank | unfinished | past | no_curve | out_of_reach | due(Flow)

// A payment on the settlement date is worth its amount, and an earlier one has already been made.
pub fn outlook_of(row: PaymentRow, settlement: Day, curve: Curve) -> Outlook {
  // What's valued is the typed amount, on the typed date.
  claim if result is :due(flow) {
    (row.date, row.amount) is (some(date), some(amount))
      and date >= settlement
      and flow.day == time.days_between(settlement, date)
      and identical(flow.amount, F64(amount.money))
  }

  // No payment that the curve covers goes unvalued.
  claim if (row.date, row.amount) is (some(date), some(_))
      and not curve.segments.is_empty()
      and 0 <= time.days_between(settlement, date) <= curve.end_day() {
    result is :due(_)
  }

  // Nor does a later one, unless it would be worth over a thousand times its amount.
  claim if (row.date, row.amount) is (some(date), some(_))
      and not curve.segments.is_empty()
      and date >= settlement
      and curve.discount(time.days_between(settlement, date)) <= 1000.0 {
    result is :due(_)
  }

  // With no bonds, every discount factor is 1, which mustn't pass for a value.
  claim if curve.segments.is_empty() { result is not :due(_) }

  if row.is_blank() { return :blank }
  (some(date), some(amount)) = (row.date, row.amount) else return :unfinished
  day = time.days_between(settlement, date)
  if day < 0 { return :past }
  if curve.segments.is_empty() { return :no_curve }
  if not can_reach(curve, day) { return :out_of_reach }
  :due(Flow { day, amount: F64(amount.money) })
}

// A wild last rate, carried on for decades, can grow 1 into a number that means nothing.
pub fn can_reach(curve: Curve, day: Int) -> Bool {
  day <= curve.end_day() or curve.discount(day) <= 1000.0
}

// Such a payment's value rests on the last forward rate going on, and so it gets a star.
pub fn is_past_the_curve(curve: Curve, flow: Flow) -> Bool { flow.day > curve.end_day() }

pub fn flow_of(row: PaymentRow, settlement: Day, curve: Curve) -> Flow? {
  if outlook_of(row, settlement, curve) is :due(flow) { flow } else { none }
}

pub fn flows_of(sheet: Sheet, curve: Curve) -> List<Flow> {
  // Each payment that's due is there once, from the top down, and nothing else is.
  claim identical(
    result,
    sheet.payments.flat_map(row => match outlook_of(row, sheet.settlement, curve) {
      :due(flow) => [flow]
      else => []
    }),
  )

  sheet.payments.filter_map(row => flow_of(row, sheet.settlement, curve))
}

// Each payment is rounded to the cent, so that a column of them adds up to its total.
pub fn worth(curve: Curve, flows: [Flow]) -> F64 {
  flows.sum(flow => curve.value([flow]).round_to(2))
}

// Holdings, marks, the lot and the smallest trade change neither whether a payment is counted nor
// what it's worth.
pub proof fn the_hedge_leaves_the_payments(before: Sheet, after: Sheet, row: PaymentRow) {
  require differ_only_in_hedge(before, after)

  spec outlook = outlook_of(row, before.settlement, curve_of(before))

  claim identical(outlook_of(row, after.settlement, curve_of(after)), outlook)
  claim if outlook is :due(flow) {
    identical(worth(curve_of(after), [flow]), worth(curve_of(before), [flow]))
  }

  quotes.the_hedge_leaves_the_curve(before, after)
}
