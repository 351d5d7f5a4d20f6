// A quoted bond as the curve sees it: a price, and what it pays on each day after settlement.
// All its amounts are for 100 of face value.
import time
import ./schedule { Convention, Day }
import ./solver { Term }

pub const face = 100.0

// `day` counts from settlement.
pub data Flow { day: Int, amount: F64 }

pub type Bond {
  pub readonly id: Int,
  pub readonly maturity_day: Int,
  pub readonly flows: List<Flow>,
  pub readonly clean_price: F64,
  pub readonly accrued: F64,
  coupons_per_year: F64,
  // How much of the current coupon period is still to run, from 0 to 1.
  period_left: F64,
}
  // No two dates are further apart than this, so a curve's list of segments is never full.
  claim 0 < @maturity_day <= 7_000_000
  claim every flow in @flows { 0 < flow.day <= @maturity_day }

pub data Quote { id: Int, maturity: Day, coupon_percent: F64, clean_price: F64 }

// Interest accrues by actual days over the actual days in the period.
pub fn Bond.new(quote: Quote, settlement: Day, convention: Convention) -> Bond {
  require settlement < quote.maturity

  claim never panics
  claim terminates
  claim has_terms(result, quote, settlement, convention)

  // A buyer never pays for more interest than the next payment brings, nor any on a coupon date.
  spec is_typable = 0.0 <= quote.coupon_percent <= 100.0
  spec dates = schedule.coupon_dates(settlement, quote.maturity, convention)
  claim if is_typable { 0.0 <= result.accrued <= result.flows[0].amount + 1e-12 }
  claim if is_typable and dates.has(settlement) { result.accrued == 0.0 }

  days = schedule.coupon_dates(settlement, quote.maturity, convention)
    .map(date => time.days_between(settlement, date))
  (maturity_day, next_day, last_paid_day) = (days[0], days[days.size - 2], days[days.size - 1])
  period = F64(next_day - last_paid_day)
  coupon = quote.coupon_percent / convention.frequency.per_year()

  // These ranges let the prover follow the rounding of the accrued interest.
  prove -400 <= last_paid_day <= 0 and 0 < next_day <= 400
  prove 1.0 <= convention.frequency.per_year() <= 4.0
  prove if is_typable { 0.0 <= coupon <= 101.0 }
  prove 0.0 <= F64(-last_paid_day) <= period - 1.0
  prove 1.0 <= period <= 800.0
  prove if is_typable { 0.0 <= coupon * F64(-last_paid_day) / period }
  prove if is_typable { coupon * F64(-last_paid_day) / period <= coupon + 1e-12 }

  Bond {
    id: quote.id,
    maturity_day,
    flows: days[..days.size - 1].reversed()
      .map(day => Flow { day, amount: if day == maturity_day { face + coupon } else { coupon } }),
    clean_price: quote.clean_price,
    accrued: coupon * F64(-last_paid_day) / period,
    coupons_per_year: convention.frequency.per_year(),
    period_left: F64(next_day) / period,
  }
}

// Whether `bond` is the one that's quoted: its price, all that it pays, and its accrued interest.
pub spec fn has_terms(bond: Bond, quote: Quote, settlement: Day, convention: Convention) -> Bool {
  require settlement < quote.maturity

  dates = schedule.coupon_dates(settlement, quote.maturity, convention)
  [.., next, last_paid] = dates else return false
  coupon = quote.coupon_percent / F64(schedule.payments_a_year(convention.frequency))
  days_accrued = F64(time.days_between(last_paid, settlement))

  bond.id == quote.id
    and identical(bond.clean_price, quote.clean_price)
    and bond.maturity_day == time.days_between(settlement, quote.maturity)
    and identical(bond.accrued, coupon * days_accrued / F64(time.days_between(last_paid, next)))
    // It pays on each coupon date after settlement, the earliest first, and on no other day. Only
    // the last payment repays the 100.
    and bond.flows.size == dates.size - 1
    and every i, flow in bond.flows {
      flow.day == time.days_between(settlement, dates[dates.size - 2 - i])
        and identical(flow.amount, if i == bond.flows.size - 1 { 100.0 + coupon } else { coupon })
    }
}

// The bond apart from its id, which changes whenever a row above it is added or removed.
pub spec fn Bond.unnumbered(self) -> Bond { Bond { ..self, id: 0 } }

// A bond with no coupon still has a flow on each coupon date, since its yield compounds on those.
pub fn Bond.payments(self) -> List<Flow> { @flows.filter(flow => flow.amount > 0.0) }

// What a buyer pays.
pub fn Bond.dirty_price(self) -> F64 { @clean_price + @accrued }

// The yield to maturity, compounded as often as the coupons are paid.
pub fn Bond.yield_to_maturity(self) -> F64? {
  rate = try solver.rate_for_value(@terms_in_periods(), @dirty_price())
  rate.expm1() * @coupons_per_year
}

// The same bond, at the price that it would have if its yield rose by `shift`.
pub fn Bond.with_yield_moved(self, shift: F64) -> Bond? {
  (terms, step) = (@terms_in_periods(), shift / @coupons_per_year)
  rate = try solver.rate_for_value(terms, @dirty_price())

  // The step adds to a period's growth, which at an absurd price is too large for a float.
  moved_rate = if rate > 0.0 {
    rate + (step * (-rate).exp()).log1p()
  } else {
    (rate.exp() + step).ln()
  }

  // Both values have the solver's last digits, so those can't pass for a move.
  change = solver.value_at_rate(terms, moved_rate) - solver.value_at_rate(terms, rate)
  if not change.is_finite() { return none }
  @with_price(@clean_price + change)
}

pub fn Bond.with_price(self, clean_price: F64) -> Bond { Bond { ..self, clean_price } }

fn Bond.terms_in_periods(self) -> List<Term> {
  List.filled_by(@flows.size, i => Term { wait: @period_left + F64(i), amount: @flows[i].amount })
}
