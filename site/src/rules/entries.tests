fn price(typed: Str) -> Text { Price.read(typed)?.text() else "refused" }
fn coupon(typed: Str) -> Text { Coupon.read(typed)?.text() else "refused" }
fn amount(typed: Str) -> Text { Amount.read(typed)?.text() else "refused" }

test price {
  " 99.520 " => "99.52"
  "100"      => "100"
  "99-16"    => "99.5"
  "99-16+"   => "99.515625"
  "101-031"  => "101.09765625"
  "99-32"    => "refused"
  "99-5"     => "refused"
  "99-168"   => "refused"
  "99-é"     => "refused"
  "99,5"     => "refused"
  "999.99"   => "999.99"
  "1000"     => "refused"
  "-99"      => "refused"
  "0"        => "refused"
  "9952"     => "refused"
}

test coupon {
  "4.25"    => "4.25"
  "4.25 %"  => "4.25"
  "0"       => "0"
  "4 3/8%"  => "4.375"
  "7/8"     => "0.875"
  "4 1/4"   => "4.25"
  "2 1/2"   => "2.5"
  "1 31/32" => "1.96875"
  "1/2 4"   => "refused"
  "43/8"    => "refused"
  "4 1/0"   => "refused"
  "-1"      => "refused"
  "425"     => "refused"
}

test amount {
  "1,250,000.50" => "1250000.5"
  "2.5m"         => "2500000"
  "2.5mm"        => "2500000"
  "1.5b"         => "1500000000"
  "-300K"        => "-300000"
  "−1.234567 bn" => "-1234567000"
  "(4,000)"      => "-4000"
  "(-4)"         => "refused"
  "1,5"          => "refused"
  "0,250m"       => "refused"
  "1234,567"     => "refused"
  "-,500"        => "refused"
  "1.000,50"     => "refused"
  "0.001"        => "refused"
  "1001bn"       => "refused"
  "m"            => "refused"
}

test "what's saved reads back the same" (a: Price, b: Coupon, c: Amount) {
  expect Price.read("{a}") == a and Coupon.read("{b}") == b and Amount.read("{c}") == c
}

test "any text is either read or refused" (text: Text) {
  expect [price(text), coupon(text), amount(text)].all(read => not read.is_empty())
}

data Digit { value: Int where 0 <= it <= 9, follows_comma: Bool }

type Digits = List<Digit> where 1 <= it.size <= 8

test "a comma is taken only where the page would write one" (digits: Digits) {
  (sign, (ending, scale)) = (each("", "-", "+"), each(("", 1), (".00", 1), ("k", 1000)))
  typed = digits.map(digit => "{if digit.follows_comma { "," } else { "" }}{digit.value}").join("")
  size = typed.replace(",", "").to_int() else panic("it's all digits")
  is_written_so = not typed.has(',') or typed == size.with_commas()
  meant = scale * if sign == "-" { -size } else { size }

  expect amount("{sign}{typed}{ending}") == if is_written_so { "{meant}" } else { "refused" }
  expect amount("{sign}{size.with_commas()}{ending}") == "{meant}"
}
