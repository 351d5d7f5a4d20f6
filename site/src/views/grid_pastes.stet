// Takes a paste for a grid, and if that's refused, finds the first cell that can't be read.
import browser
import fields
import extra/data_table
import extra/data_table/cells { Cell }
import extra/data_table/clipboard_text
import extra/data_table/grid
import ./grid_dates { entry_for_grid, paste_for_grid }
import ./grid_news { complaint }

// How the grid's news begins when a cell of a paste can't be read. It gives no other sign of that.
const refused = "Nothing was changed."

const max_quoted_chars = 40

// The grid's owner has to add the rows that a paste lacks, and then hand its text to the cursor.
pub data Paste { text: Text, missing_rows: Int }

// The table has to end with a blank row.
pub helper grid_pastes<T: fields.Fields + Owned + Copy>(
  table: data_table.table<T>,
  cursor: grid.cursor<T>,
  on.paste: Paste,
) {
  var explanation = ""

  pub live refusal: Text? = if cursor.news.starts_with(refused) { @explanation } else { none }

  // This has to hear every paste on its way down the page, so that the grid never gets one as it
  // came. `own` is the element round the grid.
  pub fn hear(event: ClipboardEvent, own: HTMLElement) {
    focused = document.active_element else return
    if not own.contains(focused) or focused.id == "{cursor.editor_id}" { return }
    block = cursor.block else return
    pasted = event.clipboard_data?.get_data("text/plain") else return
    if pasted.is_empty() { return }
    event.prevent_default()
    event.stop_propagation()

    on.paste(Paste {
      text: paste_for_grid<T>(pasted, table.visible_columns, block),
      missing_rows: max(0, block.top + clipboard_text.read(pasted).size - cursor.lines.size),
    })

    if cursor.news.starts_with(refused) { explain(pasted) }
  }

  fn explain(pasted: Str) {
    block = cursor.block else return
    values = clipboard_text.read(pasted)
    line_numbers: List<Size> = List.filled_by(values.size, index => index + 1)
    (room, width) = (table.visible_columns.size - block.left, block.right - block.left + 1)
    lines = cells.paste(values, line_numbers, room, 1, width) else return

    for line in lines {
      for offset, text in line.texts {
        why = complaint_about(text, block.left + offset) else continue
        @explanation = "{refused} Line {line.row} of the paste has {quoted(text)} under {why}"
        return
      }
    }
  }

  // The grid doesn't say which cell it refused, and has its own way of reading dates. So each text
  // is tried in a second grid of one blank row, which is never drawn and whose edits go nowhere.
  live trial_table =
    data_table.table(table.records[table.records.size - 1..], _ => "blank", table.visible_columns)

  live trial = grid.cursor(@trial_table, can_edit: (row, field) => cursor.is_editable(row, field))

  // Why a column doesn't take a text, or none if it does.
  fn complaint_about(text: Str, column: Size) -> Text? {
    @trial.go_to(Cell { line: 0, column })
    under = table.visible_columns[column]
    entry = entry_for_grid<T>(text, [under])
    @trial.paste(TextEvent { text: clipboard_text.write([[entry]]) })
    complaint<T>(under, entry, try @trial.news.strip_prefix(refused))
  }
}

fn quoted(text: Str) -> Text {
  whole = text.trim()
  start = whole.first_chars(max_quoted_chars)
  "\"{start}{if start == whole { "" } else { "…" }}\""
}
