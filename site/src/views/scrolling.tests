import test_tabs { css, open_tab }
import ../desk { cell, expected }

with test_tabs

test "pressing a cell of a grid that's only partly in view doesn't move the page" {
  tab = open_tab("/")
  target = cell(expected, 2, 2)
  tab.hover(target)
  before = tab.bounding_box(target)
  tab.pointer_down()
  expect tab.bounding_box(target) == before
}

test "stepping through the working doesn't move the page to the grid" {
  tab = open_tab("/")
  tab.hover(css("#offsets h2"))
  tab.hover("Longer")
  before = tab.bounding_box("Longer").y
  tab.click("Longer")
  expect tab.bounding_box("Longer").y == before
}
