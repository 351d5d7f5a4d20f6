// Says when an entry wasn't kept. One that's refused stays open, and is lost in either of two ways:
// the grid gives it up when its cursor leaves the cell, or it's dropped here when its row changes.
import fields
import extra/data_table
import extra/data_table/grid

// How the grid's news ends when it has given up an entry. It gives no other sign of that.
const not_kept = "wasn't kept."

// `typed` is the text as the trader typed it, which for a date isn't what the grid was given.
data Entry { typed: Text = "", is_dropped: Bool = false }

pub helper lost_entry<T: fields.Fields + Owned + Copy + Equal>(
  table: data_table.table<T>,
  cursor: grid.cursor<T>,
) {
  var latest = Entry {}

  // The loss of the entry before the one that's open.
  var earlier_loss: Text? = none

  live is_latest_lost =
    cursor.news.ends_with(not_kept) or (@latest.is_dropped and cursor.news.is_empty())

  live latest_loss: Text? = if @is_latest_lost { "“{@latest.typed}” {not_kept}" } else { none }

  pub live notice: Text? = @latest_loss else @earlier_loss

  pub fn note_typed(typed: Str) { @latest = Entry { typed } }

  // If the row is sorted, removed or changed from elsewhere, keeping its entry would write the old
  // row over whatever is now in its place.
  task drop_stale_entry {
    restart on table.records

    if cursor.editing is some(editing) and not table.records.has(editing.record) {
      cursor.cancel()
      @latest.is_dropped = true
    }
  }

  // Beginning an entry wipes the grid's news, and one tap can lose an entry and begin the next. So
  // that loss is told for as long as the next is open.
  pub fn begin_next_entry() {
    loss = copy @latest_loss
    if cursor.begin() { @earlier_loss = loss }
  }

  task forget_earlier_loss {
    run while cursor.editing is none

    @earlier_loss = none
  }
}
