// The keys that end an open entry, and where each takes the cursor.
import fields
import extra/data_table/cells { Cell }
import extra/data_table/grid

// The columns from `first_typed` to `last_typed` are the ones that are typed in.
pub helper grid_keys<T: fields.Fields + Owned + Copy>(
  cursor: grid.cursor<T>,
  first_typed: Size,
  last_typed: Size,
) {
  // Where Down or Up is taking the cursor.
  var landing: Cell? = none

  pub fn press(event: KeyEvent) {
    match event.key {
      "ArrowDown" => keep_and_move(event, 1)
      "ArrowUp" => keep_and_move(event, -1)
      else => {
        cursor.press_in_editor(event)
        if not event.shift and cursor.editing is none { wrap_to_new_line(event.key) }
      }
    }
  }

  // After an entry, Tab off the last typed column, or Enter into the blank row, starts a new line.
  fn wrap_to_new_line(key: Str) {
    at = cursor.cell else return
    is_on_last_line = at.line + 1 == cursor.lines.size
    if key == "Tab" and at.column > last_typed and not is_on_last_line {
      cursor.go_to(Cell { line: at.line + 1, column: first_typed })
    } else if key == "Enter" and at.column == last_typed and is_on_last_line {
      cursor.go_to(Cell { line: at.line, column: first_typed })
    }
  }

  // The entry is kept as Enter keeps it.
  fn keep_and_move(event: KeyEvent, lines_down: Int) {
    from = cursor.cell else return
    cursor.press_in_editor(KeyEvent { key: "Enter", handle: event.handle })
    if cursor.editing is none {
      @landing = Cell { ..from, line: max(0, from.line + lines_down) }
    }
  }

  // An entry in the blank row adds another, which the handler that kept it can't yet see.
  task land {
    run while @landing is not none

    target = @landing else return
    cursor.go_to(Cell { ..target, line: target.line.clamp(0, cursor.lines.size - 1) })
    @landing = none
  }
}
