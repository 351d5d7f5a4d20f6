// Stet's grid scrolls the page to itself when its cursor is moved. That would pull a cell or a
// button from under the pointer, so the page is put back before the browser paints it.
import browser

var marked_top = 0.0

pub fn mark() { @marked_top = window.scroll_y }

pub action return_to_mark() {
  restart if running

  await next_draw()
  window.scroll_to(top: @marked_top)
}
