import ./markets { fair_market, holdings_for, paid_by }
import ./quotes { curve_of }
import ./samples { day, holding_row, quoted }

fn outlook(maturity: Str, coupon: Str, face_value: Str, curve: Curve) -> Outlook {
  sheet = Sheet { settlement: day("2027-01-15") }
  outlook_of(holding_row(maturity, coupon, face_value), sheet, curve)
}

test "a holding is counted once it's filled in, until it matures, if there's a curve" {
  curve = Curve([quoted("2028-01-15", 0.0, 96.0)])
  expect outlook("", "", "", curve) == :blank
  expect outlook("", "5", "1m", curve) == :unfinished
  expect outlook("2028-01-15", "", "1m", curve) == :unfinished
  expect outlook("2028-01-15", "5", "", curve) == :unfinished
  expect outlook("2027-01-15", "5", "1m", curve) == :matured
  expect outlook("2027-01-16", "5", "0", curve) is :counted(_)
  expect outlook("2028-01-15", "5", "1m", Curve([])) == :no_curve
  expect outlook("2057-01-15", "5", "1m", Curve([quoted("2027-01-16", 0.0, 200.0)]))
    == :out_of_reach
}

test "a holding's coupons are counted back from its maturity" {
  curve = Curve([quoted("2028-01-15", 0.0, 96.0)])
  :counted(held) = outlook("2028-08-31", "5", "1m", curve) else panic("it's counted")
  expect held.flows().map(flow => flow.amount) == [25_000.0, 25_000.0, 25_000.0, 1_025_000.0]
  expect held.flows().filter_map(flow => day("2027-01-15").plus_days(flow.day)?.text())
    == ["2027-02-28", "2027-08-31", "2028-02-29", "2028-08-31"]
}

test "each holding is rounded once, and the total is of the rounded values" {
  // Money doesn't grow here, so this is two coupons of 0.004 and the 0.10.
  curve = Curve([quoted("2028-01-15", 0.0, 100.0)])
  :counted(held) = outlook("2028-01-15", "8", "0.10", curve) else panic("it's counted")
  expect worth(curve, [held]).to_fixed(2) == "0.11"
  expect worth(curve, List.filled(10, held)).to_fixed(2) == "1.10"
}

test "in any fair market, a holding pays what the model says" (seed: u64) {
  var sheet = fair_market(seed).sheet
  sheet.holdings = holdings_for(sheet, seed)
  curve = curve_of(sheet)
  counted = holdings_of(sheet, curve)
  expect counted.size == sheet.holdings.size

  for position, held in counted {
    value = curve.value(paid_by(sheet, sheet.holdings[position]))
    expect worth(curve, [held]).is_near(value, 0.00501)
  }
}
