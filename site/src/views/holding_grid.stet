// The grid of the bonds that the desk holds, with the value of each.
import fields
import extra/data_table
import extra/data_table/grid
import ../figures
import ../remarks
import ../rules/entries { Amount, Coupon }
import ../rules/holdings
import ../rules/schedule { Day }
import ../rules/sheet { HoldingRow }
import ../worksheet
import ./entry_grid { EntryGrid, RemoveButton, column, worked_column }
import ./grid_pastes { Paste }

data Line {
  position: Size,
  maturity: Day?,
  coupon: Coupon?,
  face_value: Amount?,
  worth: Text = "",
  note: Text = "",
  is_past_the_curve: Bool = false,
}

Line is fields.Fields

fn Line.row(self) -> HoldingRow {
  HoldingRow { maturity: @maturity, coupon: @coupon, face_value: @face_value }
}

fn line_at(position: Size) -> Line {
  row = worksheet.sheet.holdings.get(position) else HoldingRow {}
  outlook = holdings.outlook_of(row, worksheet.sheet, worksheet.curve)
  (maturity, coupon, face_value) = (row.maturity, row.coupon, row.face_value)
  var line = Line { position, maturity, coupon, face_value }
  line.note = remarks.holding_note(outlook, worksheet.curve)
  if outlook is :counted(held) {
    line.worth = figures.money(holdings.worth(worksheet.curve, [held]))
    line.is_past_the_curve = held.is_past_the_curve(worksheet.curve)
  }

  line
}

const maturity_column = 0
const face_value_column = 2
const remove_column = 5

live columns = [
  column("maturity", "Maturity", 112),
  column("coupon", "Coupon", 80, numeric: true),
  column("face_value", "Face value", 176, numeric: true),
  worked_column("worth", "Worth today", 188),
  worked_column("note", "Note", 164, numeric: false),
  data_table.actions_column("Remove", width: 48),
]

var spare_rows = 1

live lines = List.filled_by(worksheet.sheet.holdings.size + @spare_rows, line_at)
live table = data_table.table(@lines, line => "{line.position}", @columns, is_paged: false)

live cursor = grid.cursor(
  @table,
  can_edit: (_, field) => field is "maturity" | "coupon" | "face_value",
  on.edit: worksheet.put_holdings(value.map(change => (change.after.position, change.after.row()))),
  on.open: press_control(value),
)

// The button isn't a stop for the Tab key, so Enter on its cell works it.
fn press_control(line: Line) {
  if @cursor.cell?.column == remove_column { worksheet.remove_holding(line.position) }
}

fn paste_with_room(paste: Paste) {
  @spare_rows += paste.missing_rows
  @cursor.paste(TextEvent { text: paste.text })
  @spare_rows = 1
}

pub view HoldingGrid() {
  <EntryGrid
    table={@table}
    cursor={@cursor}
    label="Holdings"
    first_entry={maturity_column}
    last_entry={face_value_column}
    on.paste={paste_with_room(value)}
  >
    view cell(line, field) { <Cell line={line} field={field}/> }
  </EntryGrid>
  if @lines.any(line => line.is_past_the_curve) { <p class="footnote">{remarks.star_footnote}</p> }
}

view Cell(line: Line, field: Str) {
  is_spare = line.position >= worksheet.sheet.holdings.size

  match field {
    "maturity" => if line.maturity is some(maturity) {
      "{figures.date(maturity)}"
    } else if is_spare {
      <span class="prompt">"Add a holding"</span>
    }
    "coupon" => if line.coupon is some(coupon) { "{figures.rate(F64(coupon.percent) / 100.0)}" }
    "face_value" => if line.face_value is some(amount) { "{figures.money(F64(amount.money))}" }
    "worth" => "{if line.is_past_the_curve { "*" } else { "" }}{line.worth}"
    "note" => <span class="muted">{line.note}</span>
    else => if not is_spare {
      <RemoveButton
        label="Remove holding {line.position + 1}"
        on.remove={worksheet.remove_holding(line.position)}
      />
    }
  }
}
