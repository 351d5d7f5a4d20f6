// The grid in which bonds are quoted, with what the curve makes of each beside it.
import browser
import fields
import extra/data_table
import extra/data_table/cells
import extra/data_table/grid
import ../figures
import ../remarks
import ../rules/curve { Curve }
import ../rules/entries { Coupon, Price }
import ../rules/kinks { Doubt }
import ../rules/quotes
import ../rules/schedule { Day }
import ../rules/sheet { BondRow, Sheet }
import ../worksheet
import ./entry_grid { EntryGrid, RemoveButton, column, worked_column }
import ./grid_pastes { Paste }

// A row as the grid has it. What's worked out is text, so that it's copied as it's shown.
data Line {
  position: Size,
  is_included: Bool,
  maturity: Day?,
  coupon: Coupon?,
  price: Price?,
  is_marked: Bool,
  discount: Text = "",
  forward: Text = "",
  repriced: Text = "",
  status: Text = "",
}

Line is fields.Fields

fn Line.row(self) -> BondRow {
  BondRow {
    is_included: @is_included,
    maturity: @maturity,
    coupon: @coupon,
    price: @price,
    is_marked: @is_marked,
  }
}

fn line_at(sheet: Sheet, curve: Curve, doubts: [Doubt], position: Size) -> Line {
  row = sheet.bonds.get(position) else BondRow {}
  (maturity, coupon, price) = (row.maturity, row.coupon, row.price)
  var line = Line {
    position,
    is_included: row.is_included,
    maturity,
    coupon,
    price,
    is_marked: row.is_marked,
  }

  line.status = remarks.bond_status(sheet, curve, doubts, position)
  bond = quotes.bond_at(sheet, position) else return line
  if curve.segments.is_empty() { return line }

  line.repriced = figures.price(curve.clean_price(bond))
  if curve.position_of(position) is not none {
    line.discount = figures.discount(curve.discount(bond.maturity_day))
    line.forward = figures.rate(curve.forward_rate(bond.maturity_day))
  }

  line
}

table tone(status: Str) -> Literal {
  "In curve"     => "success"
  "Doubtful"     => "warning doubtful"
  "Same date"    => "warning"
  "No rate fits" => "danger"
  else           => "muted"
}

const use_column = 0
const maturity_column = 1
const price_column = 3
const hedge_column = 8
const remove_column = 9

live columns = [
  column("is_included", "Use", 48),
  column("maturity", "Maturity", 112),
  column("coupon", "Coupon", 72, numeric: true),
  column("price", "Price", 88, numeric: true),
  worked_column("discount", "Discount", 88),
  worked_column("forward", "Forward", 80),
  worked_column("repriced", "Repriced", 88),
  worked_column("status", "Status", 104, numeric: false),
  column("is_marked", "Hedge", 60),
  data_table.actions_column("Remove", width: 48),
]

var spare_rows = 1

live lines = List.filled_by(worksheet.sheet.bonds.size + @spare_rows, position => {
  line_at(worksheet.sheet, worksheet.curve, worksheet.doubts, position)
})

live table = data_table.table(@lines, line => "{line.position}", @columns, is_paged: false)

live cursor = grid.cursor(
  @table,
  can_edit: (_, field) => field is "maturity" | "coupon" | "price",
  on.edit: worksheet.put_bonds(value.map(change => (change.after.position, change.after.row()))),
  on.open: press_control(value),
)

pub live selected_row: Int = @cursor.cell?.line else 0

// Moves the cursor to a bond from elsewhere on the page, which stays where it is.
pub fn select(position: Int) {
  page_top = window.scroll_y
  go_to_price(position)
  scroll_back(page_top)
}

// The grid scrolls the page to its cursor, and this undoes that before the browser paints it.
action scroll_back(page_top: F64) {
  restart if running

  await next_draw()
  window.scroll_to(top: page_top)
}

fn go_to_price(position: Int) {
  line = Size.of(position) else return
  @cursor.go_to(cells.Cell { line, column: price_column })
}

pub fn focus_on(position: Int) {
  go_to_price(position)
  Window.focus("{@cursor.id}")
}

pub fn focus_on_first_cell() {
  @cursor.go_to(cells.Cell { line: 0, column: maturity_column })
  Window.focus("{@cursor.id}")
}

// The checkboxes and the button aren't stops for the Tab key, so Enter on their cells works them.
fn press_control(line: Line) {
  column = @cursor.cell?.column else return
  if column == use_column { worksheet.set_included(line.position, not line.is_included) }
  if column == hedge_column { worksheet.set_marked(line.position, not line.is_marked) }
  if column == remove_column { worksheet.remove_bond(line.position) }
}

fn paste_with_room(paste: Paste) {
  @spare_rows += paste.missing_rows
  @cursor.paste(TextEvent { text: paste.text })
  @spare_rows = 1
}

pub view BondGrid() {
  // The quote that most needs a look is the one to open on.
  task open_on_sharpest_kink { select(worksheet.doubts.first()?.bond_id else 0) }

  <EntryGrid
    table={@table}
    cursor={@cursor}
    label="Bond quotes"
    first_entry={maturity_column}
    last_entry={price_column}
    on.paste={paste_with_room(value)}
  >
    view cell(line, field) { <Cell line={line} field={field}/> }
  </EntryGrid>
}

view Cell(line: Line, field: Str) {
  is_spare = line.position >= worksheet.sheet.bonds.size

  match field {
    "is_included" => if not line.row().is_blank() {
      <Tick
        label="Use the {figures.bond_name(line.row())}"
        is_ticked={line.is_included}
        on.tick={worksheet.set_included(line.position, value)}
      />
    }
    "maturity" => if line.maturity is some(maturity) {
      "{figures.date(maturity)}"
    } else if is_spare {
      <span class="prompt">"Add a bond"</span>
    }
    "coupon" => if line.coupon is some(coupon) { "{figures.rate(F64(coupon.percent) / 100.0)}" }
    "price" => if line.price is some(price) { "{figures.price(F64(price.points))}" }
    "discount" => "{line.discount}"
    "forward" => "{line.forward}"
    "repriced" => "{line.repriced}"
    "status" => if not line.status.is_empty() {
      <span class="status {tone(line.status)}">{line.status}</span>
    }
    "is_marked" => if not line.row().is_blank() {
      <Tick
        label="Hedge with the {figures.bond_name(line.row())}"
        is_ticked={line.is_marked}
        on.tick={worksheet.set_marked(line.position, value)}
      />
    }
    else => if not is_spare {
      <RemoveButton
        label="Remove the {figures.bond_name(line.row())}"
        on.remove={worksheet.remove_bond(line.position)}
      />
    }
  }
}

view Tick(label: Str, is_ticked: Bool, on.tick: Bool) {
  <input
    type="checkbox"
    tabindex="-1"
    aria-label={label}
    checked={is_ticked}
    on.change={on.tick(checked)}
    on.dblclick={event.stop_propagation()}
  />
}
