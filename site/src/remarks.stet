// What's said of a row, in the same words in the grids and in the CSV.
import ./rules/curve { Curve }
import ./rules/holdings
import ./rules/kinks { Doubt }
import ./rules/payments { Outlook }
import ./rules/quotes { Standing }
import ./rules/sheet { Sheet }

pub const after_last_bond = "After the last bond"
pub const star_footnote = "* {after_last_bond}, so it's valued as if the last forward rate went on."

pub fn bond_status(sheet: Sheet, curve: Curve, doubts: [Doubt], position: Int) -> Text {
  is_doubted = doubts.any(doubt => doubt.bond_id == position)
  status(quotes.standing_of(sheet, curve, position), is_doubted)
}

table status(standing: Standing, is_doubted: Bool) -> Str {
  :blank            | _     => ""
  :unfinished       | _     => "Unfinished"
  :matured          | _     => "Matured"
  :unticked         | _     => "Left out"
  :same_maturity(_) | _     => "Same date"
  :no_rate          | _     => "No rate fits"
  :in_curve         | true  => "Doubtful"
  :in_curve         | false => "In curve"
}

pub table why_no_value(outlook: Outlook) -> Str {
  :blank        => ""
  :unfinished   => "Unfinished"
  :past         => "Before settlement"
  :no_curve     => "No curve yet"
  :out_of_reach => "Too far past the curve"
  :due(_)       => ""
}

pub fn holding_note(outlook: holdings.Outlook, curve: Curve) -> Str {
  match outlook {
    :blank => ""
    :unfinished => "Unfinished"
    :matured => "Matured"
    :no_curve => why_no_value(:no_curve)
    :out_of_reach => why_no_value(:out_of_reach)
    :counted(held) => if held.is_past_the_curve(curve) { after_last_bond } else { "" }
  }
}
