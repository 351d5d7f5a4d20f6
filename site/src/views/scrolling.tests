import test_tabs { css, open_tab }
import ../desk { cell, expected }

with test_tabs

test "pressing a cell of a grid that's only partly in view doesn't move the page" {
  tab = open_tab("/")
  target = cell(expected, 2, 2)
  tab.hover(target)
  before = tab.bounding_box(target)
  tab.pointer_down()
  expect tab.bounding_box(target) == before
}

test "stepping through the working doesn't move the page to the grid" {
  tab = open_tab("/")
  tab.hover(css("#offsets h2"))
  tab.hover("Longer")
  before = tab.bounding_box("Longer").y
  tab.click("Longer")
  expect tab.bounding_box("Longer").y == before
}

test "on a phone, the first tap on a bond's box works it, however far the grid is scrolled" {
  set_time_limit(120s)
  tab = test_tabs.open_blank_tab()
  tab.add_touch_screen()
  tab.resize(390, 800)
  tab.visit("/")
  (box, scrolled) =
    (each("Hedge with the 0% 15 Jun 2027", "Use the 0% 15 Jun 2027"), each(0.0, 1000.0))
  tab.scroll_by(css("#quotes .data-table"), scrolled, 0.0)
  was_ticked = tab.is_checked(box)
  tab.tap(box)
  expect tab.is_checked(box) != was_ticked
}
