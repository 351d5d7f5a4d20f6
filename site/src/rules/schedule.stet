// The dates on which a bond pays its coupons.
import time { Date }

// The range catches a year that's mistyped or only half typed, and has room for a century bond.
pub type Day = Date where 1900 <= it.year <= 2199, "must be a date from 1900 to 2199"

// What's said of any text that isn't a Day.
pub const day_misfit = "must be a date from 1900 to 2199, such as 2031-02-15"

// What's said of a text whose day and month can't be told apart.
pub const two_days_misfit = "could be more than one date, so put the year first, such as 2031-02-15"

pub table Frequency | months: Int | label: Str {
  annual            | 12          | "Once a year"
  semiannual        | 6           | "Twice a year"
  quarterly         | 3           | "Four times a year"
}

pub fn Frequency.per_year(self) -> F64 {
  claim identical(result, F64(payments_a_year(self)))

  F64(12 / @months)
}

claim every frequency: Frequency { frequency.months * payments_a_year(frequency) == 12 }

pub spec fn payments_a_year(frequency: Frequency) -> Int {
  match frequency {
    :annual => 1
    :semiannual => 2
    :quarterly => 4
  }
}

// How a government's bonds pay. With `keeps_month_end`, a bond that matures on the last day of a
// month pays on the last day of every month, as US Treasury notes do.
pub data Convention { frequency: Frequency = :semiannual, keeps_month_end: Bool = false }

// Lists a bond's coupon dates from its maturity backward. All are after settlement except the last,
// which is when the coupon that's now accruing began.
pub fn coupon_dates(settlement: Day, maturity: Day, convention: Convention) -> List<Date> {
  require settlement < maturity

  claim never panics
  claim terminates
  claim result.size >= 2 and result[0] == maturity
  claim every periods, date in result { is_counted_back(date, maturity, periods, convention) }
  claim every periods, date in result { (date > settlement) == (periods < result.size - 1) }

  // No date drifts: if its month has the maturity's day, it's never earlier than that day.
  claim every date in result {
    date.day >= maturity.day or date.day == time.days_in_month(date.year, date.month)
  }

  var dates: List<Date> = [maturity]
  while dates[dates.size - 1] > settlement {
    decreases 4000 - dates.size

    dates.push(months_before(maturity, dates.size * convention.frequency.months, convention))
  }

  dates
}

// Each date is worked out from the maturity, and never from its neighbor, which a short month may
// have pulled back.
fn months_before(maturity: Date, months: Int, convention: Convention) -> Date {
  date = maturity.plus_months(-months) else panic("counting back stops at settlement")
  is_month_end = maturity == maturity.with_day(31)
  if convention.keeps_month_end and is_month_end { date.with_day(31) } else { date }
}

pub spec fn is_counted_back(
  date: Date,
  maturity: Date,
  periods: Int,
  convention: Convention,
) -> Bool {
  months_back = (maturity.year - date.year) * 12 + maturity.month - date.month
  last_day = time.days_in_month(date.year, date.month)
  is_pinned =
    convention.keeps_month_end and maturity.day == time.days_in_month(maturity.year, maturity.month)

  months_back == periods * convention.frequency.months
    and date.day == if is_pinned { last_day } else { min(maturity.day, last_day) }
}
