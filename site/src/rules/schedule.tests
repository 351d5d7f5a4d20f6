import ./samples { day }

fn listed(settlement: Str, maturity: Str, convention: Convention = Convention {}) -> Text {
  coupon_dates(day(settlement), day(maturity), convention).map(date => "{date}").join(" ")
}

test "the 31st comes back after February, in leap years too" {
  expect listed("2027-03-01", "2029-08-31")
    == "2029-08-31 2029-02-28 2028-08-31 2028-02-29 2027-08-31 2027-02-28"
}

test "the 30th comes back after February, and doesn't become the 31st" {
  expect listed("2027-08-01", "2028-05-30", convention: Convention { frequency: :quarterly })
    == "2028-05-30 2028-02-29 2027-11-30 2027-08-30 2027-05-30"
}

test "a bond that matures at the end of a short month pays at month end only by that rule" {
  month_end = Convention { keeps_month_end: true }
  expect listed("2028-03-01", "2029-02-28") == "2029-02-28 2028-08-28 2028-02-28"
  expect listed("2028-03-01", "2029-02-28", convention: month_end)
    == "2029-02-28 2028-08-31 2028-02-29"

  // 28 February isn't the end of the month in a leap year.
  expect listed("2027-09-01", "2028-02-28", convention: month_end) == "2028-02-28 2027-08-28"
}

test "a coupon that falls on the settlement date begins the period" {
  expect listed("2027-05-15", "2028-05-15", convention: Convention { frequency: :annual })
    == "2028-05-15 2027-05-15"
}

test "the longest bond allowed has all its coupons" {
  expect coupon_dates(day("1900-01-01"), day("2199-12-31"), Convention {}).size == 601
}
