// The grid has its own guesses at a year that's short or missing: 2/15/56 is in 1956, 2/15/46 is
// refused and Feb-28 is in this year. So it's only ever given dates whose years are in full. It
// also reads all dates as English ones, so in other languages the day and month are settled here.
import browser
import fields
import locale
import extra/data_table { Column }
import extra/data_table/cells { Block }
import extra/data_table/clipboard_text
import ../rules/schedule { day_misfit, two_days_misfit }
import ../rules/years
import ../worksheet

// The grid refuses these, as it does any text that isn't a date.
const no_date = "?"
const either_date = "2000-01-02 or 2000-02-01"

pub fn holds_dates<T: fields.Fields + Owned>(column: Column) -> Bool {
  fields.blank<T>.any(field => field.name == column.field and field.kind is :date)
}

// What the grid is to read for `text`, which is going into all of `columns`.
pub fn entry_for_grid<T: fields.Fields + Owned>(text: Str, columns: [Column]) -> Text {
  if not columns.any(column => holds_dates<T>(column)) { return text }
  settlement = worksheet.sheet.settlement

  // The locale module goes by the page's language, which is English in every browser.
  language = navigator.language
  is_english = language.cut('-').0 == "en"
  is_year_first = is_english and locale.is_year_first(text)
  in_full = years.with_full_year(text, settlement, is_year_first) else return no_date
  if is_english { return in_full }

  // The grid still judges what's between the numbers, so that 15:10:30 isn't a date.
  match years.meanings(text, settlement, puts_year_first(language)) {
    none => in_full
    some([]) => no_date
    some([date]) if locale.is_month_first() => years.with_numbers(in_full, [date.month, date.day])
    some([date]) => years.with_numbers(in_full, [date.day, date.month])
    else => either_date
  }
}

fn puts_year_first(language: Str) -> Bool {
  DateTimeFormat(language).format_to_parts(0).first()?.type == "year"
}

// Why the grid refused a date's `entry`, given what it said. Its own reasons give no form that
// works.
pub fn date_misfit(entry: Str, said: Str) -> Str {
  if entry == either_date or said.contains("more than one date") {
    two_days_misfit
  } else {
    day_misfit
  }
}

// A single value fills the block, and any more go in from its corner.
pub fn paste_for_grid<T: fields.Fields + Owned>(
  pasted: Str,
  columns: [Column],
  block: Block,
) -> Text {
  var values = clipboard_text.read(pasted)
  width = if values is [[_]] { block.right - block.left + 1 } else { 1 }
  for edit texts in values {
    for offset in 0..min(texts.size, columns.size - block.left) {
      left = block.left + offset
      texts[offset] = entry_for_grid<T>(texts[offset], columns[left..left + width])
    }
  }

  clipboard_text.write(values)
}
