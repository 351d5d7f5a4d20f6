// What the three grids share: Stet's grid, made to grow as rows are typed or pasted into it.
import browser
import fields
import icons { Icon }
import extra/data_table { Column, Width }
import extra/data_table/cells { Cell }
import extra/data_table/grid
import ./grid_dates { entry_for_grid }
import ./grid_news { GridNews }
import ./grid_pastes { Paste, grid_pastes }
import ./lost_entry { lost_entry }
import ./more_rows { MoreRows }

// Rows stay in the order that they were typed, so that none moves from under the cursor.
pub fn column(field: Str, label: Str, width: Width, numeric: Bool = false) -> Column {
  data_table.column(
    field,
    label,
    sortable: false,
    width: width,
    numeric: numeric,
    cell_class: "typed",
  )
}

pub fn worked_column(field: Str, label: Str, width: Width, numeric: Bool = true) -> Column {
  Column { ..column(field, label, width, numeric: numeric), cell_class: "worked" }
}

// The columns from `first_entry` to `last_entry` are the ones that are typed in. The table has to
// end with a blank row.
pub view EntryGrid<T: fields.Fields + Owned + Copy + Equal>(
  table: data_table.table<T>,
  cursor: grid.cursor<T>,
  label: Str,
  first_entry: Size,
  last_entry: Size,
  on.paste: Paste,
  cell: view(T, Text),
) {
  // A phone has no keys to begin an edit with, so there a tap does it.
  var is_touch = false

  // Where Down or Up is taking the cursor.
  var landing: Cell? = none

  live pastes = grid_pastes(table, cursor, on.paste: on.paste(value))
  live losses = lost_entry(table, cursor)

  // She may have begun to type with the button still down, and a drag would throw the entry away.
  fn note_typed(text: Str) {
    cursor.end_drag()
    @losses.note_typed(text)
  }

  // The entry is kept as Enter keeps it.
  fn keep_and_move(event: KeyEvent, lines_down: Int) {
    from = cursor.cell else return
    cursor.press_in_editor(KeyEvent { key: "Enter", handle: event.handle })
    if cursor.editing is none {
      @landing = Cell { ..from, line: max(0, from.line + lines_down) }
    }
  }

  // An entry in the blank row adds another, which the handler that kept it can't yet see.
  task land {
    run while @landing is not none

    target = @landing else return
    cursor.go_to(Cell { ..target, line: target.line.clamp(0, cursor.lines.size - 1) })
    @landing = none
  }

  // After an entry, Tab off the last typed column, or Enter into the blank row, starts a new line.
  fn press_in_editor(event: KeyEvent) {
    if event.key == "ArrowDown" { return keep_and_move(event, 1) }
    if event.key == "ArrowUp" { return keep_and_move(event, -1) }
    cursor.press_in_editor(event)
    at = cursor.cell else return
    if event.shift or cursor.editing is not none { return }
    is_on_last_line = at.line + 1 == cursor.lines.size
    if event.key == "Tab" and at.column > last_entry and not is_on_last_line {
      cursor.go_to(Cell { line: at.line + 1, column: first_entry })
    } else if event.key == "Enter" and at.column == last_entry and is_on_last_line {
      cursor.go_to(Cell { line: at.line, column: first_entry })
    }
  }

  <div
    class="entry-grid"
    on.mount={window.on_paste(event => @pastes.hear(event, element), capture: true)}
    role="presentation"
    on.pointerdown={@is_touch = event.touch}
    on.click={if @is_touch and cursor.editing is none { @losses.begin_next_entry() }}
    // The grid ends a drag on pointerup, but a tap begins one after that, with its mousedown. The
    // next touch would carry on that drag, and throw away the entry.
    on.mouseup={cursor.end_drag()}
  >
    <MoreRows count={table.records.size - 1}>
      <grid.Grid table={table} cursor={cursor} label={label} cell={cell} class="scroller">
        view editor(editing) {
          <Editor
            cursor={cursor}
            editing={editing}
            on.type={note_typed(value)}
            on.keydown={press_in_editor(event)}
          />
        }
      </grid.Grid>
    </MoreRows>
    <GridNews cursor={cursor} paste_refusal={@pastes.refusal} loss={@losses.notice}/>
  </div>
}

// The field shows the text as it's typed, and the cursor has it as it's to be read.
view Editor<T: fields.Fields + Owned + Copy>(
  cursor: grid.cursor<T>,
  editing: grid.Editing<T>,
  on.type: Text,
  ...input,
) {
  var typed = editing.text

  task report_typing {
    restart on @typed

    on.type(@typed)
  }

  <input
    id={cursor.editor_id}
    aria-label={editing.column.label}
    aria-invalid={editing.problem is not none}
    autocomplete="off"
    value={edit @typed}
    on.input={cursor.set_text(entry_for_grid<T>(@typed, [editing.column]))}
    on.blur={_ = cursor.keep()}
    ...
  />
}

// The next row slides under the pointer, so the second click of a double click mustn't remove it.
pub view RemoveButton(label: Str, on.remove) {
  <button
    class="ghost icon small remove"
    tabindex="-1"
    aria-label={label}
    on.click={if event.click_count <= 1 { on.remove() }}
    on.dblclick={event.stop_propagation()}
  >
    <Icon name={icons.x}/>
  </button>
}
