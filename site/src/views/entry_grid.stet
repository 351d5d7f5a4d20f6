// What the three grids share: Stet's grid, made to grow as rows are typed or pasted into it.
import browser
import fields
import icons { Icon }
import extra/data_table { Column, Width }
import extra/data_table/grid
import ./grid_dates { entry_for_grid }
import ./grid_keys { grid_keys }
import ./grid_news { GridNews }
import ./grid_pastes { Paste, grid_pastes }
import ./grid_touch { Tappable }
import ./lost_entry { lost_entry }
import ./more_rows { MoreRows }

// Rows stay in the order that they were typed, so that none moves from under the cursor.
pub fn column(field: Str, label: Str, width: Width, numeric: Bool = false) -> Column {
  data_table.column(
    field,
    label,
    sortable: false,
    width: width,
    numeric: numeric,
    cell_class: "typed",
  )
}

pub fn worked_column(field: Str, label: Str, width: Width, numeric: Bool = true) -> Column {
  Column { ..column(field, label, width, numeric: numeric), cell_class: "worked" }
}

// The columns from `first_entry` to `last_entry` are the ones that are typed in. The table has to
// end with a blank row.
pub view EntryGrid<T: fields.Fields + Owned + Copy + Equal>(
  table: data_table.table<T>,
  cursor: grid.cursor<T>,
  label: Str,
  first_entry: Size,
  last_entry: Size,
  on.paste: Paste,
  cell: view(T, Text),
) {
  live keys = grid_keys(cursor, first_entry, last_entry)
  live pastes = grid_pastes(table, cursor, on.paste: on.paste(value))
  live losses = lost_entry(table, cursor)

  // Typing may have begun with the button still down, and a drag would throw the entry away.
  fn note_typed(text: Str) {
    cursor.end_drag()
    @losses.note_typed(text)
  }

  <Tappable
    cursor={cursor}
    class="entry-grid"
    on.mount={window.on_paste(event => @pastes.hear(event, element), capture: true)}
    on.tap={@losses.begin_next_entry()}
  >
    <MoreRows count={table.records.size - 1}>
      <grid.Grid table={table} cursor={cursor} label={label} cell={cell} class="scroller">
        view editor(editing) {
          <Editor
            cursor={cursor}
            editing={editing}
            on.type={note_typed(value)}
            on.keydown={@keys.press(event)}
          />
        }
      </grid.Grid>
    </MoreRows>
    <GridNews cursor={cursor} paste_refusal={@pastes.refusal} loss={@losses.notice}/>
  </Tappable>
}

// The field shows the text as it's typed, and the cursor has it as it's to be read.
view Editor<T: fields.Fields + Owned + Copy>(
  cursor: grid.cursor<T>,
  editing: grid.Editing<T>,
  on.type: Text,
  ...input,
) {
  var typed = editing.text

  task report_typing {
    restart on @typed

    on.type(@typed)
  }

  <input
    id={cursor.editor_id}
    aria-label={editing.column.label}
    aria-invalid={editing.problem is not none}
    autocomplete="off"
    value={edit @typed}
    on.input={cursor.set_text(entry_for_grid<T>(@typed, [editing.column]))}
    on.blur={_ = cursor.keep()}
    ...
  />
}

// The next row slides under the pointer, so the second click of a double click mustn't remove it.
pub view RemoveButton(label: Str, on.remove) {
  <button
    class="ghost icon small remove"
    tabindex="-1"
    aria-label={label}
    on.click={if event.click_count <= 1 { on.remove() }}
    on.dblclick={event.stop_propagation()}
  >
    <Icon name={icons.x}/>
  </button>
}
