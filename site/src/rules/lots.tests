test "a half goes toward zero, and anything more goes away from it" {
  sign = each(1.0, -1.0)
  expect trade_toward(sign * 150_000.0, 0, 100_000) == sign * 100_000.0
  expect trade_toward(sign * 150_000.001, 0, 100_000) == sign * 200_000.0
  expect trade_toward(sign * 0.5, 0, 1) == 0.0
  expect trade_toward(sign * 0.5004, 0, 1) == sign
}

test "a float's noise doesn't decide a half, even near a trillion" {
  expect trade_toward(150_000.00000000003, 0, 100_000) == 100_000.0
  expect trade_toward(999_950_000_000.0002, 0, 100_000_000) == 999_900_000_000.0
  expect trade_toward(999_950_000_000.01, 0, 100_000_000) == 1e12
}

test "it's the trade that's rounded, and not what's wanted or what's held" {
  expect trade_toward(150_000.0, 10_000_000, 100_000) == 0.0
  expect trade_toward(150_000.0, 20_000_000, 100_000) == 0.0
  expect trade_toward(150_000.0, 20_000_001, 100_000) == -100_000.0
  expect trade_toward(40_000.0, -4_000_000, 100_000) == 100_000.0
}

test "an absurd trade stays absurd" {
  expect trade_toward(-1e30, 0, 1) == -1e30 and trade_toward(F64.nan(), 0, 1).is_nan()
}
