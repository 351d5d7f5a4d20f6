// The grid of the bonds that the desk holds, with the value of each.
import fields
import ../figures
import ../rules/entries { Amount, Coupon }
import ../rules/holdings
import ../rules/schedule { Day }
import ../rules/sheet { HoldingRow }
import ../valuation
import ../worksheet
import ./entry_grid { EntryGrid }
import ./grid_columns { remove_column, typed_column, worked_column }
import ./grid_state { GridLine, grid_state }

data Line {
  position: Size,
  maturity: Day?,
  coupon: Coupon?,
  face_value: Amount?,
  worth: Text,
  note: Text,
  is_starred: Bool,
}

Line is fields.Fields

Line is GridLine {
  fn row_position(self) -> Size { @position }
}

fn Line.row(self) -> HoldingRow {
  HoldingRow { maturity: @maturity, coupon: @coupon, face_value: @face_value }
}

fn line_at(position: Size) -> Line {
  row = worksheet.sheet.holdings.get(position) else HoldingRow {}
  outlook = holdings.outlook_of(row, worksheet.sheet, worksheet.curve)
  valued = valuation.of_holding(outlook, worksheet.curve)
  Line {
    position,
    maturity: row.maturity,
    coupon: row.coupon,
    face_value: row.face_value,
    worth: valued.worth.map(figures.money) else "",
    note: valued.note,
    is_starred: valued.is_starred,
  }
}

live columns = [
  typed_column("maturity", "Maturity", 112),
  typed_column("coupon", "Coupon", 80, numeric: true),
  typed_column("face_value", "Face value", 176, numeric: true),
  worked_column("worth", "Worth today", 188),
  worked_column("note", "Note", 164, numeric: false),
  remove_column(),
]

live row_count = worksheet.sheet.holdings.size

live state = grid_state(
  @columns,
  @row_count,
  line_at,
  on.edit: worksheet.put_holdings(value.map(line => (line.position, line.row()))),
  on.remove: worksheet.remove_holding(value),
)

pub view HoldingGrid() {
  <EntryGrid
    state={@state}
    label="Holdings"
    prompt="Add a holding"
    name_of={line => "holding {line.position + 1}"}
  >
    view cell(line, field) { <Cell line={line} field={field}/> }
  </EntryGrid>
  if @state.lines.any(line => line.is_starred) {
    <p class="footnote">{valuation.star_footnote}</p>
  }
}

view Cell(line: Line, field: Str) {
  match field {
    "maturity" => if line.maturity is some(maturity) { "{figures.date(maturity)}" }
    "coupon" => if line.coupon is some(coupon) { "{figures.rate(F64(coupon.percent) / 100.0)}" }
    "face_value" => if line.face_value is some(amount) { "{figures.money(F64(amount.money))}" }
    "worth" => "{valuation.with_star(line.worth, line.is_starred)}"
    "note" => <span class="muted">{line.note}</span>
    else => {}
  }
}
