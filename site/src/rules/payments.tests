import ./samples { day, payment_row, quoted }

fn outlook(date: Str, amount: Str, curve: Curve) -> Outlook {
  outlook_of(payment_row("", date, amount), day("2027-01-15"), curve)
}

test "a payment is valued from the settlement date on, if there's a curve" {
  curve = Curve([quoted("2028-01-15", 0.0, 96.0)])
  expect outlook("", "", curve) == :blank and outlook("2028-01-15", "", curve) == :unfinished
  expect outlook("2027-01-14", "5", curve) == :past
  expect outlook("2027-01-15", "5", curve) == :due(Flow { day: 0, amount: 5.0 })
  expect outlook("2028-01-15", "5", Curve([])) == :no_curve
}

test "a wild rate isn't carried on until it overflows" {
  curve = Curve([quoted("2027-01-16", 0.0, 200.0)])
  expect outlook("2027-01-16", "5", curve) is :due(_)
  expect outlook("2057-01-15", "5", curve) == :out_of_reach
}

test "a rate is carried on until it has grown 1 into 1000" {
  // Money doubles each year that it's put off, so ten years make 1024.
  curve = Curve([quoted("2028-01-15", 0.0, 200.0)])
  expect outlook("2036-12-15", "5", curve) is :due(_)
  expect outlook("2037-01-15", "5", curve) == :out_of_reach
}

test "a row with any one entry is unfinished, and not blank" {
  row = each(
    payment_row("Fee", "", ""),
    payment_row("", "2028-01-15", ""),
    payment_row("", "", "5"),
  )
  expect outlook_of(row, day("2027-01-15"), Curve([])) == :unfinished
}

test "the total is the sum of the rounded values" {
  curve = Curve([quoted("2028-01-15", 0.0, 96.4)])
  expect worth(curve, List.filled(3, Flow { day: 365, amount: 1.0 })).to_fixed(2) == "2.88"
}
