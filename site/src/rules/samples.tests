// Values that several of the rules' tests share.
import time
import ./bond { Bond, Quote }
import ./schedule { Convention, Day }

pub fn day(text: Str) -> Day {
  date = time.Date.parse(text) else panic("{text} isn't a date")
  Day.of(date) else panic("{text} is out of range")
}

// A bond that pays twice a year.
pub fn quoted(
  maturity: Str,
  coupon_percent: F64,
  clean_price: F64,
  id: Int = 0,
  settlement: Str = "2027-01-15",
) -> Bond {
  quote = Quote { id, maturity: day(maturity), coupon_percent, clean_price }
  Bond(quote, day(settlement), Convention {})
}
