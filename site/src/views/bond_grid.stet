// The grid in which bonds are quoted, with what the curve makes of each beside it.
import browser
import fields
import extra/data_table/cells
import ../figures
import ../remarks
import ../rules/entries { Coupon, Price }
import ../rules/quotes
import ../rules/schedule { Day }
import ../rules/sheet { BondRow }
import ../worksheet
import ./entry_grid { EntryGrid }
import ./grid_columns { remove_column, tick_column, typed_column, worked_column }
import ./grid_state { GridLine, grid_state }

data Line {
  position: Size,
  is_included: Bool,
  maturity: Day?,
  coupon: Coupon?,
  price: Price?,
  is_marked: Bool,
  discount: Text = "",
  forward: Text = "",
  repriced: Text = "",
  status: Text = "",
}

Line is fields.Fields

Line is GridLine {
  fn row_position(self) -> Size { @position }
}

fn Line.row(self) -> BondRow {
  BondRow {
    is_included: @is_included,
    maturity: @maturity,
    coupon: @coupon,
    price: @price,
    is_marked: @is_marked,
  }
}

fn line_at(position: Size) -> Line {
  (sheet, curve, doubts) = (worksheet.sheet, worksheet.curve, worksheet.doubts)
  row = sheet.bonds.get(position) else BondRow {}
  (maturity, coupon, price) = (row.maturity, row.coupon, row.price)
  var line = Line {
    position,
    is_included: row.is_included,
    maturity,
    coupon,
    price,
    is_marked: row.is_marked,
  }

  line.status = remarks.bond_status(sheet, curve, doubts, position)
  bond = quotes.bond_at(sheet, position) else return line
  if curve.segments.is_empty() { return line }

  line.repriced = figures.price(curve.clean_price(bond))
  if curve.position_of(position) is not none {
    line.discount = figures.discount(curve.discount(bond.maturity_day))
    line.forward = figures.rate(curve.forward_rate(bond.maturity_day))
  }

  line
}

table tone(status: Str) -> Literal {
  "In curve"     => "success"
  "Doubtful"     => "warning doubtful"
  "Same date"    => "warning"
  "No rate fits" => "danger"
  else           => "muted"
}

live columns = [
  tick_column("is_included", "Use", 48),
  typed_column("maturity", "Maturity", 112),
  typed_column("coupon", "Coupon", 72, numeric: true),
  typed_column("price", "Price", 88, numeric: true),
  worked_column("discount", "Discount", 88),
  worked_column("forward", "Forward", 80),
  worked_column("repriced", "Repriced", 88),
  worked_column("status", "Status", 104, numeric: false),
  tick_column("is_marked", "Hedge", 60),
  remove_column(),
]

live row_count = worksheet.sheet.bonds.size

live state = grid_state(
  @columns,
  @row_count,
  line_at,
  on.edit: worksheet.put_bonds(value.map(line => (line.position, line.row()))),
  on.tick: toggle(value.0, value.1),
  on.remove: worksheet.remove_bond(value),
)

pub live selected_row: Int = @state.cursor.cell?.line else 0

// Moves the cursor to a bond from elsewhere on the page, which stays where it is.
pub fn select(position: Int) {
  page_top = window.scroll_y
  go_to_price(position)
  scroll_back(page_top)
}

// The grid scrolls the page to its cursor, and this undoes that before the browser paints it.
action scroll_back(page_top: F64) {
  restart if running

  await next_draw()
  window.scroll_to(top: page_top)
}

fn go_to_price(position: Int) {
  line = Size.of(position) else return
  @state.cursor.go_to(cells.Cell { line, column: @state.column_of("price") })
}

pub fn focus_on(position: Int) {
  go_to_price(position)
  Window.focus("{@state.cursor.id}")
}

pub fn focus_on_first_cell() {
  @state.cursor.go_to(cells.Cell { line: 0, column: @state.first_typed })
  Window.focus("{@state.cursor.id}")
}

fn toggle(line: Line, field: Str) {
  if field == "is_included" { worksheet.set_included(line.position, not line.is_included) }
  if field == "is_marked" { worksheet.set_marked(line.position, not line.is_marked) }
}

pub view BondGrid() {
  // The quote that most needs a look is the one to open on.
  task open_on_sharpest_kink { select(worksheet.doubts.first()?.bond_id else 0) }

  <EntryGrid
    state={@state}
    label="Bond quotes"
    prompt="Add a bond"
    name_of={line => "the {figures.bond_name(line.row())}"}
  >
    view cell(line, field) { <Cell line={line} field={field}/> }
  </EntryGrid>
}

view Cell(line: Line, field: Str) {
  match field {
    "is_included" => if not line.row().is_blank() {
      <Tick
        label="Use the {figures.bond_name(line.row())}"
        is_ticked={line.is_included}
        on.tick={worksheet.set_included(line.position, value)}
      />
    }
    "maturity" => if line.maturity is some(maturity) { "{figures.date(maturity)}" }
    "coupon" => if line.coupon is some(coupon) { "{figures.rate(F64(coupon.percent) / 100.0)}" }
    "price" => if line.price is some(price) { "{figures.price(F64(price.points))}" }
    "discount" => "{line.discount}"
    "forward" => "{line.forward}"
    "repriced" => "{line.repriced}"
    "status" => if not line.status.is_empty() {
      <span class="status {tone(line.status)}">{line.status}</span>
    }
    "is_marked" => if not line.row().is_blank() {
      <Tick
        label="Hedge with the {figures.bond_name(line.row())}"
        is_ticked={line.is_marked}
        on.tick={worksheet.set_marked(line.position, value)}
      />
    }
    else => {}
  }
}

view Tick(label: Str, is_ticked: Bool, on.tick: Bool) {
  <input
    type="checkbox"
    tabindex="-1"
    aria-label={label}
    checked={is_ticked}
    on.change={on.tick(checked)}
    on.dblclick={event.stop_propagation()}
  />
}
