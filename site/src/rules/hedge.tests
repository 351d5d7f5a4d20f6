import ./samples { quoted }

// They mature 181, 365, 959 and 1,857 days after settlement.
fn four_bonds() -> Curve {
  Curve([
    quoted("2032-02-15", 4.5, 100.75, id: 0), quoted("2027-07-15", 0.0, 98.0, id: 1),
    quoted("2028-01-15", 6.0, 101.85, id: 2), quoted("2029-08-31", 4.0, 99.5, id: 3),
  ])
}

fn taken(marked: List<Int>) -> List<Text> {
  curve = four_bonds()
  taken_on(curve, Hedge { marked }.chosen(curve), [1.0, 778.0, 20.0, 5000.0])
    .map(risk => risk.to_fixed(2))
}

test "a bond's risk goes to the hedge bond on each side, and the nearer takes more" {
  expect taken([1, 3]) == ["594.00", "0.00", "5184.00", "0.00"]
}

test "with hedge bonds on one side only, the nearest takes it all" {
  expect taken([2, 3]) == ["0.00", "1.00", "5000.00", "0.00"]
  expect taken([0]) == ["0.00", "0.00", "0.00", "799.00"]
}

test "with no mark every bond is a hedge bond, but with marks only outside the curve none is" {
  expect Hedge {}.chosen(four_bonds()) == [true, true, true, true]
  expect Hedge { marked: [7] }.chosen(four_bonds()) == [false, false, false, false]
  expect Hedge { marked: [2, 7] }.outside(four_bonds()) == [7]
  expect taken([7]) == ["0.00", "0.00", "0.00", "0.00"]
}
