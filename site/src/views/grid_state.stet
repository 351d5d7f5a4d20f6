// The lines and the cursor of a grid that shows some of the sheet's rows, and then a blank one.
import fields
import extra/data_table
import extra/data_table/grid
import ./grid_columns { GridColumn, Kind }
import ./grid_pastes { Paste }

// A row of the sheet as its grid has it. What's worked out is text, so that it's copied as it's
// shown.
pub trait GridLine { row_position(self) -> Size uses nothing }

// `line_at` is also asked for positions past the last row, which are blank. `on.tick` has a line
// and the field of its box. Pass `row_count` as a live value of its own, since an argument that
// reads the whole sheet has every cell drawn again at each change to anything.
pub helper grid_state<T: GridLine + fields.Fields + Owned + Copy>(
  columns: [GridColumn],
  row_count: Size,
  line_at: fn(Size) -> T,
  on.edit: List<T>,
  on.tick: (T, Text),
  on.remove: Size,
) {
  var spare_rows = 1

  pub live lines = List.filled_by(row_count + @spare_rows, position => line_at(position))

  live drawn = columns.map(column => column.drawn)

  pub live table =
    data_table.table(@lines, line => "{line.row_position()}", @drawn, is_paged: false)

  pub live cursor = grid.cursor(
    @table,
    can_edit: (_, field) => columns.any(
      column => column.kind is :typed and column.drawn.field == field
    ),
    on.edit: on.edit(value.map(change => change.after)),
    on.open: press_control(value),
  )

  pub live first_typed: Size =
    columns.find_where(column => column.kind is :typed) else panic("some column is typed in")

  pub live last_typed: Size =
    columns.find_last_where(column => column.kind is :typed) else panic("some column is typed in")

  pub fn column_of(field: Str) -> Size {
    columns.find_where(column => column.drawn.field == field) else panic("{field} is a column")
  }

  // The field of the first column of that kind.
  pub fn field_of(kind: Kind) -> Text? {
    columns.first_where(column => column.kind == kind)?.drawn.field
  }

  pub fn is_spare(line: T) -> Bool { line.row_position() >= row_count }

  pub fn remove(line: T) { on.remove(line.row_position()) }

  // A box or a button isn't a stop for the Tab key, so Enter on its cell works it.
  fn press_control(line: T) {
    column = columns[@cursor.cell?.column else return]
    match column.kind {
      :ticked => on.tick((line, column.drawn.field))
      :remove => remove(line)
      :typed | :worked_out => {}
    }
  }

  pub fn paste_with_room(paste: Paste) {
    @spare_rows += paste.missing_rows
    @cursor.paste(TextEvent { text: paste.text })
    @spare_rows = 1
  }
}
