// What's said under a grid. That's the grid's own news, with its refusals put in better words.
import fields
import extra/data_table { Column }
import extra/data_table/cells { Cell }
import extra/data_table/clipboard_text
import extra/data_table/grid
import ./grid_dates { date_misfit, entry_for_grid, holds_dates }

// How the grid's news begins when a cell of a paste can't be read. It gives no other sign of that.
const refused = "Nothing was changed."

// How it ends when the cursor has left an entry that was refused.
const not_kept = "wasn't kept."

const max_quoted_chars = 40

// The table has to end with a blank row.
pub helper grid_news<T: fields.Fields + Owned + Copy>(
  table: data_table.table<T>,
  cursor: grid.cursor<T>,
) {
  var paste_refusal = ""

  // The latest entry as she typed it, which for a date isn't what the grid was given.
  var typed = ""
  var is_dropped = false

  // Beginning an entry wipes the grid's news, and one tap can lose an entry and begin the next. So
  // that loss is told for as long as the next is open.
  var earlier_loss = ""

  task forget_earlier_loss {
    run while cursor.editing is none

    @earlier_loss = ""
  }

  live is_entry_lost = cursor.news.ends_with(not_kept) or (@is_dropped and cursor.news.is_empty())

  pub live shown: Text = if cursor.news.starts_with(refused) {
    @paste_refusal
  } else if cursor.editing is some(editing) and editing.problem is some(problem) {
    complaint(editing.column, editing.text, problem)
  } else if @is_entry_lost {
    "“{@typed}” {not_kept}"
  } else if not @earlier_loss.is_empty() {
    @earlier_loss
  } else {
    cursor.news
  }

  pub fn begin_entry() {
    loss: Text = if @is_entry_lost { @shown } else { "" }
    if cursor.begin() { @earlier_loss = loss }
  }

  pub fn note_typed(text: Str) {
    @typed = text
    @is_dropped = false
  }

  pub fn drop_entry() {
    cursor.cancel()
    @is_dropped = true
  }

  // A column's label and the reason, out of what the grid said of `entry`.
  fn complaint(column: Column, entry: Str, said: Str) -> Text {
    own = said.cut_text("{column.label}: ").1 else said
    reason = if holds_dates<T>(column) { date_misfit(entry, own) } else { own }
    "{column.label}: {reason}"
  }

  // The grid doesn't say which cell it refused, and has its own way of reading dates. So each text
  // is tried in a second grid of one blank row, which is never drawn and whose edits go nowhere.
  live trial_table =
    data_table.table(table.records[table.records.size - 1..], _ => "blank", table.visible_columns)

  live trial = grid.cursor(@trial_table, can_edit: (row, field) => cursor.is_editable(row, field))

  // Why a column doesn't take a text, or none if it does.
  fn complaint_about(text: Str, column: Size) -> Text? {
    @trial.go_to(Cell { line: 0, column })
    under = table.visible_columns[column]
    entry = entry_for_grid<T>(text, [under])
    @trial.paste(TextEvent { text: clipboard_text.write([[entry]]) })
    complaint(under, entry, try @trial.news.strip_prefix(refused))
  }

  // To be called once the grid has had the paste.
  pub fn explain_paste(pasted: Str) {
    block = cursor.block else return
    if not cursor.news.starts_with(refused) { return }
    values = clipboard_text.read(pasted)
    line_numbers: List<Size> = List.filled_by(values.size, index => index + 1)
    (room, width) = (table.visible_columns.size - block.left, block.right - block.left + 1)
    lines = cells.paste(values, line_numbers, room, 1, width) else return

    for line in lines {
      for offset, text in line.texts {
        why = complaint_about(text, block.left + offset) else continue
        @paste_refusal = "{refused} Line {line.row} of the paste has {quoted(text)} under {why}"
        return
      }
    }
  }
}

fn quoted(text: Str) -> Text {
  whole = text.trim()
  start = whole.first_chars(max_quoted_chars)
  "\"{start}{if start == whole { "" } else { "…" }}\""
}
