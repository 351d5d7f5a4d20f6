import ./samples { bond_row, day }
import ./sheet { BondRow }

test "each row is in the curve, or has its reason not to be" {
  bonds: List<BondRow> = [
    bond_row("2028-01-15", "0", "96"),
    bond_row("", "", ""),
    bond_row("2029-01-15", "4", ""),
    bond_row("2027-01-15", "4", "100"),
    BondRow { ..bond_row("2030-01-15", "4", "100"), is_included: false },
    bond_row("2028-01-15", "5", "101"),
    bond_row("2031-01-15", "9", "8"),
    bond_row("2031-01-15", "4", "100"),
  ]
  sheet = Sheet { settlement: day("2027-01-15"), bonds }
  built = curve_of(sheet)

  expect built.bonds().map(bond => bond.id) == [0, 7]
  expect List.filled_by(9, position => standing_of(sheet, built, position)) == [
    :in_curve, :blank, :unfinished, :matured, :unticked, :same_maturity(0), :no_rate, :in_curve,
    :blank,
  ]
}
