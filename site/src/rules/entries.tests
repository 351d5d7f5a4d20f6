fn price(typed: Str) -> Text { Price.read(typed)?.text() else "refused" }
fn coupon(typed: Str) -> Text { Coupon.read(typed)?.text() else "refused" }
fn amount(typed: Str) -> Text { Amount.read(typed)?.text() else "refused" }

test price {
  " 99.520 " => "99.52"
  "100"      => "100"
  "99-16"    => "99.5"
  "99-16+"   => "99.515625"
  "101-031"  => "101.09765625"
  "99-32"    => "refused"
  "99-5"     => "refused"
  "99-168"   => "refused"
  "99-é"     => "refused"
  "99,5"     => "refused"
  "999.99"   => "999.99"
  "1000"     => "refused"
  "-99"      => "refused"
  "0"        => "refused"
  "9952"     => "refused"
}

test coupon {
  "4.25"    => "4.25"
  "4.25 %"  => "4.25"
  "0"       => "0"
  "4 3/8%"  => "4.375"
  "7/8"     => "0.875"
  "4 1/4"   => "4.25"
  "2 1/2"   => "2.5"
  "1 31/32" => "1.96875"
  "1/2 4"   => "refused"
  "43/8"    => "refused"
  "4 1/0"   => "refused"
  "-1"      => "refused"
  "425"     => "refused"
}

test amount {
  "1,250,000.50" => "1250000.5"
  "2.5m"         => "2500000"
  "2.5mm"        => "2500000"
  "1.5b"         => "1500000000"
  "-300K"        => "-300000"
  "−1.234567 bn" => "-1234567000"
  "(4,000)"      => "-4000"
  "(-4)"         => "refused"
  "1,5"          => "refused"
  "0,250m"       => "refused"
  "1234,567"     => "refused"
  "-,500"        => "refused"
  "1.000,50"     => "refused"
  "0.001"        => "0"
  "-0.005"       => "-0.01"
  "5.55E-17"     => "0"
  "1.234567x"    => "refused"
  "1e9999"       => "refused"
  "1e3k"         => "refused"
  "1001bn"       => "refused"
  "m"            => "refused"
}

test "what's saved reads back the same" (a: Price, b: Coupon, c: Amount) {
  expect Price.read("{a}") == a and Coupon.read("{b}") == b and Amount.read("{c}") == c
}

test "any text is either read or refused" (text: Text) {
  expect [price(text), coupon(text), amount(text)].all(read => not read.is_empty())
}

data Digit { value: Int where 0 <= it <= 9, follows_comma: Bool }

type Digits = List<Digit> where 1 <= it.size <= 8

test "a comma is taken only where the page would write one" (digits: Digits) {
  (sign, (ending, scale)) = (each("", "-", "+"), each(("", 1), (".00", 1), ("k", 1000)))
  typed = digits.map(digit => "{if digit.follows_comma { "," } else { "" }}{digit.value}").join("")
  size = typed.replace(",", "").to_int() else panic("it's all digits")
  is_written_so = not typed.has(',') or typed == size.with_commas()
  meant = scale * if sign == "-" { -size } else { size }

  expect amount("{sign}{typed}{ending}") == if is_written_so { "{meant}" } else { "refused" }
  expect amount("{sign}{size.with_commas()}{ending}") == "{meant}"
}

type Figure = Int where 0 <= it <= 9

// A number as a count of its last kept place, and the digits that run on after that.
data Long {
  units: Int where 0 <= it <= 100_000_000_000_001,
  more: List<Figure> where it.size <= 30,
}

// Its digits, with the point `places` before the end of the units.
fn Long.written(self, places: Int) -> Text {
  digits = @units.zero_pad(20)
  "{digits[..20 - places]}.{digits[20 - places..]}{@more.map(digit => "{digit}").join("")}"
}

fn Long.rounded(self) -> Int {
  if (@more.first() else 0) >= 5 { @units + 1 } else { @units }
}

test "a price or a coupon of any length is rounded to 8 places, and then judged" (drawn: Long) {
  units = each(drawn.units % 10_000_000_000, 0, 10_000_000_000, 99_999_999_999)
  (long, (places, ending)) = (Long { ..drawn, units }, each((8, ""), (10, "E+02")))
  (typed, meant) = (long.written(places) + ending, long.rounded())

  expect Price.read(typed)?.points.units == if 0 < meant < 100_000_000_000 { meant } else { none }
  expect Coupon.read(typed)?.percent.units == if meant <= 10_000_000_000 { meant } else { none }
}

test "an amount of any length is rounded to 2 places after its scale, and then judged" (
  drawn: Long,
) {
  long = Long { ..drawn, units: each(drawn.units, 0, 100_000_000_000_000) }
  (places, ending) = each((2, ""), (5, "k"), (8, "m"), (11, "bn"), (13, "E+11"), (0, "e-2"))
  (sign, direction) = each(("", 1), ("-", -1))

  expect Amount.read("{sign}{long.written(places)}{ending}")?.money.units
    == if long.rounded() <= 100_000_000_000_000 { direction * long.rounded() } else { none }
}

test read_lot {
  "1"           => 1
  " 100,000 "   => 100_000
  "2.5K"        => 2500
  "100m"        => 100_000_000
  "100,000,001" => none
  "0"           => none
  "-5"          => none
  "2.5"         => none
  "2.999"       => none
  "1,5"         => none
  "k"           => none
  ""            => none
}

test read_smallest_trade {
  "0"           => 0
  "50k"         => 50_000
  " 30,001 "    => 30_001
  "100m"        => 100_000_000
  "100,000,001" => none
  "-1"          => none
  "2.5"         => none
  "0.001"       => none
  "100,00"      => none
  "k"           => none
  "."           => none
  ""            => none
}
