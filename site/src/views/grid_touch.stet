// Makes a grid work by touch.
import fields
import extra/data_table/grid

// `children` is the grid. A phone has no keys to begin an entry with, so `on.tap` is to do that. It
// comes only while no entry is open.
pub view Tappable<T: fields.Fields + Owned + Copy>(
  cursor: grid.cursor<T>,
  on.tap,
  children: view(),
  ...div,
) {
  var is_touch = false

  <div
    role="presentation"
    on.pointerdown={@is_touch = event.touch}
    on.click={if @is_touch and cursor.editing is none { on.tap() }}
    // The grid ends a drag on pointerup, but a tap begins one after that, with its mousedown. The
    // next touch would carry on that drag, and throw away the entry.
    on.mouseup={cursor.end_drag()}
    ...
  >
    children()
  </div>
}
