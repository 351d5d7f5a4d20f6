import ./samples { quoted, smooth_market }

const expected: List<Flow> = [
  Flow { day: 400, amount: -2e6 },
  Flow { day: 3000, amount: 5e6 },
  Flow { day: 9000, amount: 1e6 },
]

test "money that's coming in is offset by selling the bond that pays it then" {
  curve = Curve([quoted("2027-07-15", 0.0, 98.0), quoted("2028-01-15", 6.0, 101.0)])
  offsets = offsets_for(Risk(curve), [Flow { day: 365, amount: 1030.0 }])
  expect offsets.map(offset => offset.face_amount) == [30.0, -1000.0]
  expect offsets[1].proceeds().is_near(1010.0, 1e-9)
}

test "with its offsets, the desk hardly feels a move in any one price" {
  var bonds = smooth_market()
  curve = Curve(bonds)
  offsets = offsets_for(Risk(curve), expected)
  chosen = each(0..9)
  bonds[chosen] = bonds[chosen].with_price(bonds[chosen].clean_price + 0.1)

  gain = Curve(bonds).value(expected) - curve.value(expected)
  expect gain.abs() > 1.0
  expect (gain + offsets[chosen].face_amount * 0.1 / 100.0).abs() < gain.abs() / 100.0
}

test "the sensitivities to each yield add up to a shift in all of them" {
  curve = Curve(smooth_market())
  offsets = offsets_for(Risk(curve), expected)
  trial = try_yield_shift(curve, expected, offsets, 0.0001) else panic("a small shift fits")
  expect trial.payments < -3000.0
  expect offsets.sum(offset => offset.per_basis_point).is_near(trial.payments, 0.5)
  expect trial.offsets.is_near(-trial.payments, 0.5)
}
