// What payments and holdings are worth, with their stars and notes. The grids, the totals and the
// CSV all have them from here.
import ./rules/bond { Flow }
import ./rules/curve { Curve }
import ./rules/holdings { Holding }
import ./rules/payments

const after_last_bond = "After the last bond"
const unfinished = "Unfinished"
const no_curve = "No curve yet"
const out_of_reach = "Too far past the curve"

pub const star_footnote = "* {after_last_bond}, so it's valued as if the last forward rate went on."

pub fn with_star(figure: Str, is_starred: Bool) -> Text {
  if is_starred { "*{figure}" } else { figure }
}

// `starred` is how many of those that are added up fall after the last bond.
pub data Total { worth: F64, starred: Int }

pub fn total_of_payments(flows: [Flow], curve: Curve) -> Total {
  Total {
    worth: payments.worth(curve, flows),
    starred: flows.count(flow => payments.is_past_the_curve(curve, flow)),
  }
}

pub fn total_of_holdings(counted: [Holding], curve: Curve) -> Total {
  Total {
    worth: holdings.worth(curve, counted),
    starred: counted.count(held => held.is_past_the_curve(curve)),
  }
}

// What one row is worth. Its note explains a star, or why it has no value.
pub type Valuation {
  pub readonly worth: F64? = none,
  pub readonly is_starred: Bool = false,
  pub readonly note: Text = "",
}

pub fn of_payment(outlook: payments.Outlook, curve: Curve) -> Valuation {
  match outlook {
    :blank => Valuation {}
    :unfinished => Valuation { note: unfinished }
    :past => Valuation { note: "Before settlement" }
    :no_curve => Valuation { note: no_curve }
    :out_of_reach => Valuation { note: out_of_reach }
    :due(flow) => valued_at(total_of_payments([flow], curve))
  }
}

pub fn of_holding(outlook: holdings.Outlook, curve: Curve) -> Valuation {
  match outlook {
    :blank => Valuation {}
    :unfinished => Valuation { note: unfinished }
    :matured => Valuation { note: "Matured" }
    :no_curve => Valuation { note: no_curve }
    :out_of_reach => Valuation { note: out_of_reach }
    :counted(held) => valued_at(total_of_holdings([held], curve))
  }
}

fn valued_at(total: Total) -> Valuation {
  is_starred = total.starred > 0
  Valuation { worth: total.worth, is_starred, note: if is_starred { after_last_bond } else { "" } }
}
