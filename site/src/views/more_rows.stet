// Says under a table when some of its rows are scrolled out of sight.
import browser
import icons { Icon }

// `children` is one of Stet's tables or grids. What it hides is measured, since that depends on
// the size of the text, and on a phone its rows may be tall cards.
pub view MoreRows(count: Size, children: view()) {
  var has_more_above = false
  var has_more_below = false

  // Scrolling can stop a fraction of a pixel short of the end.
  fn measure(box: Element) {
    @has_more_above = box.scroll_top >= 2.0
    @has_more_below = F64(box.scroll_height - box.client_height) - box.scroll_top >= 2.0
  }

  fn watch(own: HTMLElement) {
    table = own.query_selector("table")?.as<HTMLElement>() else return
    box = table.parent_element else return
    observer = ResizeObserver(_ => measure(box))
    observer.observe(box)
    observer.observe(table)
    box.on_scroll(_ => measure(box))
  }

  <div on.mount={watch(element)}>
    children()
    if @has_more_above or @has_more_below {
      <p class="more-rows">
        <Icon name={if @has_more_below { icons.chevrons_down } else { icons.chevrons_up }}/>
        "{count.with_noun("row", "rows")} in all."
        " Scroll for more {direction(@has_more_above, @has_more_below)}."
      </p>
    }
  </div>
}

table direction(is_above: Bool, is_below: Bool) -> Str {
  true  | true  => "above and below"
  true  | false => "above"
  false | _     => "below"
}
