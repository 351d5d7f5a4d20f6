// The line under a grid. It has the most pressing of four things: why a paste was refused, why the
// open entry is, that an entry was lost, or else the grid's own news.
import fields
import extra/data_table { Column }
import extra/data_table/grid
import ./grid_dates { date_misfit, holds_dates }

pub view GridNews<T: fields.Fields + Owned + Copy>(
  cursor: grid.cursor<T>,
  paste_refusal: Text?,
  loss: Text?,
) {
  live entry_refusal: Text? = if cursor.editing is some(editing)
      and editing.problem is some(problem) {
    complaint<T>(editing.column, editing.text, problem)
  } else {
    none
  }

  <p class="grid-news reworded" role="status">
    {paste_refusal else @entry_refusal else loss else cursor.news}
  </p>
}

// A column's label and the reason, out of what the grid said of `entry`.
pub fn complaint<T: fields.Fields + Owned>(column: Column, entry: Str, said: Str) -> Text {
  own = said.cut_text("{column.label}: ").1 else said
  reason = if holds_dates<T>(column) { date_misfit(entry, own) } else { own }
  "{column.label}: {reason}"
}
