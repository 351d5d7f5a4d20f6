// The grid of the desk's expected payments, with the value of each and the quote that drives it.
import fields
import ../figures
import ../rules/bond { Flow }
import ../rules/entries { Amount }
import ../rules/payments
import ../rules/schedule { Day }
import ../rules/sheet { PaymentRow }
import ../valuation
import ../worksheet
import ./entry_grid { EntryGrid }
import ./grid_columns { remove_column, typed_column, worked_column }
import ./grid_state { GridLine, grid_state }

data Line {
  position: Size,
  label: Text,
  date: Day?,
  amount: Amount?,
  worth: Text,
  driver: Text,
  is_starred: Bool,
}

Line is fields.Fields

Line is GridLine {
  fn row_position(self) -> Size { @position }
}

fn Line.row(self) -> PaymentRow { PaymentRow { label: @label, date: @date, amount: @amount } }

fn line_at(position: Size) -> Line {
  row = worksheet.sheet.payments.get(position) else PaymentRow {}
  outlook = payments.outlook_of(row, worksheet.sheet.settlement, worksheet.curve)
  valued = valuation.of_payment(outlook, worksheet.curve)
  Line {
    position,
    label: row.label,
    date: row.date,
    amount: row.amount,
    worth: valued.worth.map(figures.money) else "",
    driver: if outlook is :due(flow) {
      worksheet.driver_name(flow) else "No quote"
    } else {
      valued.note
    },
    is_starred: valued.is_starred,
  }
}

live columns = [
  typed_column("label", "Payment", 148),
  typed_column("date", "Date", 108),
  typed_column("amount", "Amount", 128, numeric: true),
  worked_column("worth", "Worth today", 132),
  worked_column("driver", "Driven by", 164, numeric: false),
  remove_column(),
]

live row_count = worksheet.sheet.payments.size

live state = grid_state(
  @columns,
  @row_count,
  line_at,
  on.edit: worksheet.put_payments(value.map(line => (line.position, line.row()))),
  on.remove: worksheet.remove_payment(value),
)

// The payment under the cursor, if it has a value.
pub live selected_flow: Flow? = flow_at(@state.cursor.cell?.line else 0)

fn flow_at(position: Size) -> Flow? {
  row = try worksheet.sheet.payments.get(position)
  payments.flow_of(row, worksheet.sheet.settlement, worksheet.curve)
}

pub view PaymentGrid() {
  <EntryGrid
    state={@state}
    label="Expected payments"
    prompt="Add a payment"
    name_of={line => "payment {line.position + 1}"}
  >
    view cell(line, field) { <Cell line={line} field={field}/> }
  </EntryGrid>
  if @state.lines.any(line => line.is_starred) {
    <p class="footnote">{valuation.star_footnote}</p>
  }
}

view Cell(line: Line, field: Str) {
  match field {
    "label" => "{line.label}"
    "date" => if line.date is some(date) { "{figures.date(date)}" }
    "amount" => if line.amount is some(amount) { "{figures.money(F64(amount.money))}" }
    "worth" => "{valuation.with_star(line.worth, line.is_starred)}"
    "driver" => <span class.muted={line.worth.is_empty()}>{line.driver}</span>
    else => {}
  }
}
