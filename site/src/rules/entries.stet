// Prices, coupons, amounts and lots, read as a trader types them.

// Eight places hold an eighth of a 32nd exactly.
pub type Points = Decimal(8)
pub type Money = Decimal(2)

// A clean price for 100 of face value.
pub data Price { points: Points } where 0 < points < 1000

// A year's interest for 100 of face value.
pub data Coupon { percent: Points } where 0 <= percent <= 100

// It's positive if the desk receives it.
pub data Amount { money: Money } where -1_000_000_000_000 <= money <= 1_000_000_000_000

// The face value that every trade is a multiple of.
pub type Lot = Int where 1 <= it <= 100_000_000

// The least face value that's worth a call to a dealer.
pub type SmallestTrade = Int where 0 <= it <= 100_000_000

pub Price is Shown, FromText {
  misfit = "must be a price above 0 and under 1000, such as 99.52 or 99-16+"

  fn text(self) -> Text { "{@points}".without_trailing_zeros() }

  fn read(text: Str) -> Price? {
    points = try match text.trim().cut('-') {
      (whole, some(ticks)) => read_32nds(whole, ticks)
      (decimal, none) => read_points(decimal)
    }

    if 0 < points < 1000 { Price { points } } else { none }
  }
}

// A spreadsheet's numbers run on, as 101.84999999999999 does, so they're rounded. Halves go away
// from zero, and for that only one more place matters.
type FinerPoints = Decimal(9)
type FinerMoney = Decimal(3)

fn read_points(text: Str) -> Points? {
  Points.from_decimal(try FinerPoints.read(try cut_to(text, FinerPoints.places)), :half_up)
}

fn read_money(text: Str) -> Money? {
  Money.from_decimal(try FinerMoney.read(try cut_to(text, FinerMoney.places)), :half_up)
}

// Turns to 0 each digit that's more than `places` after the point, once any exponent has moved it.
fn cut_to(text: Str, places: Int) -> Text? {
  (number, exponent) = text.lower_ascii().cut('e')
  shift = try i16.of(try (exponent else "0").to_int())
  point = number.find('.') else number.size

  var bytes: List<u8> = text.bytes
  for at, byte in number.bytes {
    place = if at < point { at - point + 1 } else { at - point }
    if byte.is_digit() and place - shift > places { bytes[at] = '0' }
  }

  Text(try bytes.utf8())
}

// 99-16 is 99 and 16/32. A plus adds half of a 32nd, and a third digit that many eighths of one.
fn read_32nds(whole: Str, ticks: Str) -> Points? {
  eighths = match ticks.bytes {
    [_, _] => 0
    [_, _, '+'] => 4
    [_, _, last] => try last.to_digit(8)
    else => return none
  }

  (points, thirty_seconds) = (try whole.parse_digits(10), try ticks.bytes[..2].parse_digits(10))
  if points >= 1000 or thirty_seconds >= 32 { return none }
  Points.from_ratio((points * 32 + thirty_seconds) * 8 + eighths, 256, :down)
}

pub Coupon is Shown, FromText {
  misfit = "must be a percentage from 0 to 100, such as 4.25 or 4 1/4"

  fn text(self) -> Text { "{@percent}".without_trailing_zeros() }

  fn read(text: Str) -> Coupon? {
    number = (text.trim().strip_suffix("%") else text).trim()
    percent = try if number.has('/') { read_fraction(number) } else { read_points(number) }
    if 0 <= percent <= 100 { Coupon { percent } } else { none }
  }
}

// Reads "4 3/8" or "3/8". The fraction has to be under 1, so that "43/8" isn't taken for a coupon.
fn read_fraction(text: Str) -> Points? {
  (whole, fraction) = match text.cut(' ') {
    (first, some(rest)) => (try first.parse_digits(10), rest.trim())
    (only, none) => (0, only)
  }

  (top, some(bottom)) = fraction.cut('/') else return none
  (above, below) = (try top.parse_digits(10), try bottom.parse_digits(10))
  if whole > 100 or above >= below or below is not (2 | 4 | 8 | 16 | 32) { return none }
  Points.from_ratio(whole * below + above, below, :down)
}

pub Amount is Shown, FromText {
  misfit = "must be an amount up to a trillion, such as 250,000 or -1.5m"

  fn text(self) -> Text { "{@money}".without_trailing_zeros() }

  fn read(text: Str) -> Amount? {
    (number, scale) = split_scale(with_plain_sign(text.trim().lower_ascii()))
    digits = try without_commas(number)
    money = try read_money(if scale == 0 { digits } else { "{digits}e{scale}" })
    if -1_000_000_000_000 <= money <= 1_000_000_000_000 { Amount { money } } else { none }
  }
}

pub const lot_misfit = "must be a whole number from 1 to 100 million, such as 10,000 or 1m"

pub const smallest_trade_misfit = "must be a whole number from 0 to 100 million, such as 0 or 250k"

pub fn read_lot(text: Str) -> Lot? { Lot.of(try read_whole(text)) }

pub fn read_smallest_trade(text: Str) -> SmallestTrade? { SmallestTrade.of(try read_whole(text)) }

// It's typed as an amount is, but isn't rounded.
fn read_whole(text: Str) -> Int? {
  (number, scale) = split_scale(text.trim().lower_ascii())
  money = try Money.read("{try without_commas(number)}e{scale}")
  if money.units % 100 == 0 { money.units / 100 } else { none }
}

// Accountants put a negative amount in parentheses, and this page shows one with a long minus.
fn with_plain_sign(text: Str) -> Text {
  inside = text.strip_prefix("(")?.strip_suffix(")") else return text.replace("−", "-")
  "-{inside}"
}

// Splits "2.5m" into "2.5" and the number of zeros that the letter stands for.
fn split_scale(text: Str) -> (Text, Int) {
  for (suffix, zeros) in [("k", 3), ("mm", 6), ("m", 6), ("bn", 9), ("b", 9)] {
    if text.strip_suffix(suffix) is some(number) { return (number.trim(), zeros) }
  }

  (text, 0)
}

// Commas are only for thousands, so that "1,5" and "0,250" are refused and not read as 15 and 250.
fn without_commas(number: Str) -> Text? {
  if not number.has(',') { return number }
  (whole, fraction) = number.cut('.')
  grouped = (try whole.replace(",", "").to_int()).with_commas()
  if grouped != (whole.strip_prefix("+") else whole) or (fraction?.has(',') else false) {
    return none
  }

  number.replace(",", "")
}
