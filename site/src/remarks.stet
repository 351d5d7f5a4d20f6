// What's said of a bond, in the same words in its grid and in the CSV.
import ./rules/curve { Curve }
import ./rules/kinks { Doubt }
import ./rules/quotes { Standing }
import ./rules/sheet { Sheet }

pub fn bond_status(sheet: Sheet, curve: Curve, doubts: [Doubt], position: Int) -> Text {
  is_doubted = doubts.any(doubt => doubt.bond_id == position)
  status(quotes.standing_of(sheet, curve, position), is_doubted)
}

table status(standing: Standing, is_doubted: Bool) -> Str {
  :blank            | _     => ""
  :unfinished       | _     => "Unfinished"
  :matured          | _     => "Matured"
  :unticked         | _     => "Left out"
  :same_maturity(_) | _     => "Same date"
  :no_rate          | _     => "No rate fits"
  :in_curve         | true  => "Doubtful"
  :in_curve         | false => "In curve"
}
