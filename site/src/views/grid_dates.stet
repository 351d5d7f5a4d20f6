// The grid has its own guesses at a year that's short or missing: 2/15/56 is in 1956, 2/15/46 is
// refused and Feb-28 is in this year. So it's only ever given dates whose years are in full.
import fields
import locale
import extra/data_table { Column }
import extra/data_table/cells { Block }
import extra/data_table/clipboard_text
import ../rules/years
import ../worksheet

// The grid refuses this, as it does any text that isn't a date.
const no_date = "?"

pub fn holds_dates<T: fields.Fields + Owned>(column: Column) -> Bool {
  fields.blank<T>.any(field => field.name == column.field and field.kind is :date)
}

// What the grid is to read for `text`, which is going into all of `columns`.
pub fn entry_for_grid<T: fields.Fields + Owned>(text: Str, columns: [Column]) -> Text {
  if not columns.any(column => holds_dates<T>(column)) { return text }
  years.with_full_year(text, worksheet.sheet.settlement, locale.is_year_first(text)) else no_date
}

// A single value fills the block, and any more go in from its corner.
pub fn paste_for_grid<T: fields.Fields + Owned>(
  pasted: Str,
  columns: [Column],
  block: Block,
) -> Text {
  var values = clipboard_text.read(pasted)
  width = if values is [[_]] { block.right - block.left + 1 } else { 1 }
  for edit texts in values {
    for offset in 0..min(texts.size, columns.size - block.left) {
      left = block.left + offset
      texts[offset] = entry_for_grid<T>(texts[offset], columns[left..left + width])
    }
  }

  clipboard_text.write(values)
}
