// The grid of the desk's expected payments, with the value of each and the quote that drives it.
import fields
import extra/data_table
import extra/data_table/grid
import ../figures
import ../remarks
import ../rules/bond { Flow }
import ../rules/entries { Amount }
import ../rules/payments
import ../rules/schedule { Day }
import ../rules/sheet { PaymentRow }
import ../worksheet
import ./entry_grid { EntryGrid, RemoveButton, column, worked_column }
import ./grid_pastes { Paste }

data Line {
  position: Size,
  label: Text,
  date: Day?,
  amount: Amount?,
  worth: Text = "",
  driver: Text = "",
  is_past_the_curve: Bool = false,
}

Line is fields.Fields

fn Line.row(self) -> PaymentRow { PaymentRow { label: @label, date: @date, amount: @amount } }

fn line_at(position: Size) -> Line {
  row = worksheet.sheet.payments.get(position) else PaymentRow {}
  outlook = payments.outlook_of(row, worksheet.sheet.settlement, worksheet.curve)
  var line = Line { position, label: row.label, date: row.date, amount: row.amount }
  line.driver = remarks.why_no_value(outlook)
  if outlook is :due(flow) {
    line.worth = figures.money(payments.worth(worksheet.curve, [flow]))
    line.driver = worksheet.driver_name(flow) else "No quote"
    line.is_past_the_curve = payments.is_past_the_curve(worksheet.curve, flow)
  }

  line
}

const label_column = 0
const amount_column = 2
const remove_column = 5

live columns = [
  column("label", "Payment", 148),
  column("date", "Date", 108),
  column("amount", "Amount", 128, numeric: true),
  worked_column("worth", "Worth today", 132),
  worked_column("driver", "Driven by", 164, numeric: false),
  data_table.actions_column("Remove", width: 48),
]

var spare_rows = 1

live lines = List.filled_by(worksheet.sheet.payments.size + @spare_rows, line_at)
live table = data_table.table(@lines, line => "{line.position}", @columns, is_paged: false)

live cursor = grid.cursor(
  @table,
  can_edit: (_, field) => field is "label" | "date" | "amount",
  on.edit: worksheet.put_payments(value.map(change => (change.after.position, change.after.row()))),
  on.open: press_control(value),
)

// The payment under the cursor, if it has a value.
pub live selected_flow: Flow? = flow_at(@cursor.cell?.line else 0)

fn flow_at(position: Size) -> Flow? {
  row = try worksheet.sheet.payments.get(position)
  payments.flow_of(row, worksheet.sheet.settlement, worksheet.curve)
}

// The button isn't a stop for the Tab key, so Enter on its cell works it.
fn press_control(line: Line) {
  if @cursor.cell?.column == remove_column { worksheet.remove_payment(line.position) }
}

fn paste_with_room(paste: Paste) {
  @spare_rows += paste.missing_rows
  @cursor.paste(TextEvent { text: paste.text })
  @spare_rows = 1
}

pub view PaymentGrid() {
  <EntryGrid
    table={@table}
    cursor={@cursor}
    label="Expected payments"
    first_entry={label_column}
    last_entry={amount_column}
    on.paste={paste_with_room(value)}
  >
    view cell(line, field) { <Cell line={line} field={field}/> }
  </EntryGrid>
  if @lines.any(line => line.is_past_the_curve) { <p class="footnote">{remarks.star_footnote}</p> }
}

view Cell(line: Line, field: Str) {
  is_spare = line.position >= worksheet.sheet.payments.size

  match field {
    "label" => if is_spare { <span class="prompt">"Add a payment"</span> } else { "{line.label}" }
    "date" => if line.date is some(date) { "{figures.date(date)}" }
    "amount" => if line.amount is some(amount) { "{figures.money(F64(amount.money))}" }
    "worth" => "{if line.is_past_the_curve { "*" } else { "" }}{line.worth}"
    "driver" => <span class.muted={line.worth.is_empty()}>{line.driver}</span>
    else => if not is_spare {
      <RemoveButton
        label="Remove payment {line.position + 1}"
        on.remove={worksheet.remove_payment(line.position)}
      />
    }
  }
}
