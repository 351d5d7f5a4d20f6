// Stet's grid scrolls the page to itself when its cursor is moved. That would pull a cell or a
// button from under the pointer, so the page is put back before the browser paints it.
import browser

var marked_top = 0.0

// The grid's own box, and how far it's scrolled sideways.
var marked_box: (Element, F64)? = none

pub fn mark() {
  @marked_top = window.scroll_y
  @marked_box = none
}

// A cell that's partly in view is scrolled sideways too, and then a press would miss its control.
pub fn mark_press(event: PointerEvent) {
  mark()
  pressed = browser.event_of(event.handle)?.target?.as<Element>() else return
  box = pressed.closest("[type=checkbox], button")?.closest(".scroller") else return
  @marked_box = (box, box.scroll_left)
}

pub action return_to_mark() {
  restart if running

  await next_draw()
  window.scroll_to(top: @marked_top)
  if @marked_box is some((box, left)) { box.scroll_to(left: left) }
}
