// Keeps whatever is pressed under the pointer until it's released. Stet's grid scrolls to its
// cursor when that's moved, and a press keeps any open entry, which can make the page longer or
// shorter. Either would pull a cell or a button from under the pointer.
//
// A press goes through these steps, which are in this order below. A tap does too, since it's a
// mousedown and a mouseup once the finger has lifted.
//
// 1. `take_hold` notes where the pressed thing is, before anything else hears of the press.
// 2. The rest of the page acts on the press, and may move things. `put_back` then scrolls the
//    pressed thing back before the browser paints, and again after each change to the page.
// 3. If the mouse slips a few pixels off it, `ignore_slip` hides that from the rest of the page.
// 4. A drag or the release ends the press in `let_go`, and the page can move again.
import browser

type Press =
  | released
  | held(Hold)
  // Letting go ended a nudge, which left something else under the pointer.
  | released_with_jump

// What's being pressed, where it was, and how far the page and any table round it were scrolled.
// `nudge` is how many pixels down to draw the page, for what scrolling can't make up at either end.
data Hold {
  element: Element,
  bounds: DOMRect,
  page_top: F64,
  table: ScrolledTable?,
  nudge: F64 = 0.0,
}

data ScrolledTable { box: Element, left: F64, top: F64 }

// The mouse can slip this many pixels off what it pressed, and still be clicking it.
const slack = 4.0

var press = Press.released

live hold: Hold? = if @press is :held(held) { held } else { none }

pub live nudge = @hold?.nudge else 0.0

// A captured event is heard before its target hears it, and any other afterward. So it's `capture`
// that puts each step before or after the rest of the page, and these lines can be in any order.
pub fn hold_still() {
  document.body.on_mousedown(event => take_hold(event), capture: true)
  window.on_mousedown(_ => put_back())
  MutationObserver(_ => if @press is :held(_) { put_back() })
    .observe(document.body, child_list: true, character_data: true, subtree: true)

  window.on_pointerenter(event => ignore_slip(event), capture: true)
  window.on_pointermove(event => let_go_if_dragged(event))
}

fn take_hold(event: MouseEvent) {
  if event.button != 0 { return }

  // A double click is for what its first press was on.
  if event.detail > 1 and @press is :released_with_jump {
    event.prevent_default()
    event.stop_propagation()
    return
  }

  target = event.target?.as<Element>() else return

  // What's inside a control, a cell or the chart may move within it, or be replaced.
  element = target.closest("input, button, td, [role=slider]") else target
  scroller = element.parent_element?.closest(".scroller")
  @press = :held(Hold {
    element,
    bounds: element.get_bounding_client_rect(),
    page_top: window.scroll_y,
    table: scroller.map(box => ScrolledTable { box, left: box.scroll_left, top: box.scroll_top }),
  })
}

// This starts after the grid has moved its cursor, so it acts after the grid has scrolled.
action put_back() {
  restart if running

  await next_draw()
  held = @hold else return
  if held.table is some(table) { table.box.scroll_to(left: table.left, top: table.top) }
  window.scroll_to(top: held.page_top)
  if not held.element.check_visibility() { return }
  window.scroll_by(top: held.drift())
  @press = :held(Hold { ..held, nudge: -held.drift().round() })
}

// How far what's pressed has moved down the window, apart from any nudge.
fn Hold.drift(self) -> F64 {
  @element.get_bounding_client_rect().top - @nudge - @bounds.top
}

// Once the mouse enters another element, the grid begins a drag and a button loses its click.
fn ignore_slip(event: browser.PointerEvent) {
  held = @hold else return
  if held.is_near(event)
      and held.element.is_connected
      and held.element.matches("td, button, [type=checkbox]") {
    event.stop_propagation()
    held.element.set_pointer_capture(event.pointer_id)
  }
}

fn Hold.is_near(self, event: MouseEvent) -> Bool {
  @bounds.left - slack <= event.client_x <= @bounds.right + slack
    and @bounds.top - slack <= event.client_y <= @bounds.bottom + slack
}

fn let_go_if_dragged(event: browser.PointerEvent) {
  held = @hold else return
  if held.is_near(event) { return }
  held.element.release_pointer_capture(event.pointer_id)
  let_go()
}

// A disabled button or an open list of options can swallow the mouseup, so whatever the trader does
// next ends the press too.
task wait_for_release {
  run while @press is :held(_)

  await Window.wait_for(["mouseup", "pointerup", "pointerdown", "keydown", "wheel", "blur"])
  let_go()
}

fn let_go() {
  @press = if @nudge == 0.0 { :released } else { :released_with_jump }
}
