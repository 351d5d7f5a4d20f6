// Keeps the page still under the pointer. Stet's grid scrolls to its cursor when that's moved, and
// a press keeps any open entry, which can make the page longer or shorter. Either would pull a cell
// or a button from under the pointer, so the page is put back before the browser paints it.
import browser

var marked_top = 0.0

pub fn mark() { @marked_top = window.scroll_y }

pub action return_to_mark() {
  restart if running

  await next_draw()
  window.scroll_to(top: @marked_top)
}

// What's being pressed, where it was, and how far the page and any table round it were scrolled.
data Hold { element: Element, bounds: DOMRect, page_top: F64, box: (Element, F64, F64)? }

var hold: Hold? = none

// How many pixels down the page is to be drawn, for what scrolling can't make up at either end.
pub var nudge = 0.0

// Whether the last press ended a nudge, which left something else under the pointer.
var has_jumped = false

// The mouse can slip this many pixels off what it pressed, and still be clicking it.
const slack = 4.0

// A tap is a mousedown and a mouseup too, once the finger has lifted.
pub fn hold_presses_still() {
  document.body.on_mousedown(event => take_hold(event), capture: true)

  // This is heard after the grid has moved its cursor, so it acts after the grid has scrolled.
  window.on_mousedown(_ => put_back())
  MutationObserver(_ => if @hold is not none { put_back() })
    .observe(document.body, child_list: true, character_data: true, subtree: true)

  window.on_pointerenter(event => ignore_slip(event), capture: true)
  window.on_pointermove(event => let_go_if_dragged(event))
}

fn take_hold(event: MouseEvent) {
  if event.button != 0 { return }

  // A double click is for what its first press was on.
  if event.detail > 1 and @has_jumped {
    event.prevent_default()
    event.stop_propagation()
    return
  }

  target = event.target?.as<Element>() else return

  // What's inside a control, a cell or the chart may move within it, or be replaced.
  element = target.closest("input, button, td, [role=slider]") else target
  box = element.parent_element?.closest(".scroller")
  @hold = Hold {
    element,
    bounds: element.get_bounding_client_rect(),
    page_top: window.scroll_y,
    box: box.map(it => (it, it.scroll_left, it.scroll_top)),
  }
}

action put_back() {
  restart if running

  await next_draw()
  held = @hold else return
  if held.box is some((box, left, top)) { box.scroll_to(left: left, top: top) }
  window.scroll_to(top: held.page_top)
  if not held.element.check_visibility() { return }
  window.scroll_by(top: drift(held))
  @nudge = -drift(held).round()
}

// How far what's pressed has moved down the window, apart from any nudge.
fn drift(held: Hold) -> F64 {
  held.element.get_bounding_client_rect().top - @nudge - held.bounds.top
}

fn Hold.is_near(self, event: MouseEvent) -> Bool {
  @bounds.left - slack <= event.client_x <= @bounds.right + slack
    and @bounds.top - slack <= event.client_y <= @bounds.bottom + slack
}

// Once the mouse enters another element, the grid begins a drag and a button loses its click.
fn ignore_slip(event: browser.PointerEvent) {
  held = @hold else return
  if held.is_near(event)
      and held.element.is_connected
      and held.element.matches("td, button, [type=checkbox]") {
    event.stop_propagation()
    held.element.set_pointer_capture(event.pointer_id)
  }
}

fn let_go_if_dragged(event: browser.PointerEvent) {
  held = @hold else return
  if held.is_near(event) { return }
  held.element.release_pointer_capture(event.pointer_id)
  let_go()
}

// A disabled button or an open list of options can swallow the mouseup, so her next move ends it.
task wait_for_release {
  run while @hold is not none

  await Window.wait_for(["mouseup", "pointerup", "pointerdown", "keydown", "wheel", "blur"])
  let_go()
}

fn let_go() {
  @hold = none
  @has_jumped = @nudge != 0.0
  @nudge = 0.0
}
