import test_tabs { css, open_tab }
import ../desk {
  bonds, cell, click_at, click_slowly, column, expected, key_in, open_sheet, saved_sheet,
  sheet_in_lots,
}
import ../rules/samples { payment_row }
import ../rules/sheet { Sheet }

with test_tabs

test "pressing a cell of a grid that's only partly in view doesn't move the page" {
  tab = open_tab("/")
  target = cell(expected, 2, 2)
  tab.hover(target)
  before = tab.bounding_box(target)
  tab.pointer_down()
  expect tab.bounding_box(target) == before
}

test "stepping through the working doesn't move the page to the grid" {
  tab = open_tab("/")
  tab.hover(css("#offsets h2"))
  tab.hover("Longer")
  before = tab.bounding_box("Longer").y
  tab.click("Longer")
  expect tab.bounding_box("Longer").y == before
}

test "on a phone, the first tap on a bond's box works it, however far the grid is scrolled" {
  set_time_limit(120s)
  tab = test_tabs.open_blank_tab()
  tab.add_touch_screen()
  tab.resize(390, 800)
  tab.visit("/")
  (box, scrolled) =
    (each("Hedge with the 0% 15 Jun 2027", "Use the 0% 15 Jun 2027"), each(0.0, 1000.0))
  tab.scroll_by(css("#quotes .data-table"), scrolled, 0.0)
  was_ticked = tab.is_checked(box)
  tab.tap(box)
  expect tab.is_checked(box) != was_ticked
}

test "with an entry open, a click in another grid edits the row that was pressed" {
  tab = open_tab("/")
  tab.resize(1440, 900)
  click_slowly(tab, cell(bonds, 7, 4))
  key_in(tab, "101.97")
  tab.scroll_by(css("html"), 0.0, 400.0)
  click_slowly(tab, cell(expected, 3, 3))
  key_in(tab, "7m\n")

  expect tab.texts(cell(bonds, 7, 4)) == ["101.9700"]
  expect column(tab, expected, 3)[2..4] == ["7,000,000.00", "−3,000,000.00"]
  expect tab.texts(css(".total")) == ["6,495,288.96"]
}

fn forty_payments() -> Sheet {
  payments = List.filled_by(40, i => payment_row("P{i + 1}", "2028-01-15", "{i + 1}k"))
  Sheet { ..sheet_in_lots(), payments }
}

test "in a scrolled grid, a click on a row that's partly under the heading edits that row" {
  var sheet = forty_payments()
  tab = open_sheet(sheet)
  tab.resize(1440, 900)
  tab.scroll_by(css("html"), 0.0, 700.0)
  tab.scroll_by(css("{expected} .scroller"), 0.0, 100.0)
  p4 = tab.bounding_box(cell(expected, 4, 3))
  expect p4.overlaps(tab.bounding_box(css("{expected} th:nth-child(3)")))

  // Pointing at the cell itself would first scroll it clear of the heading.
  panel = tab.bounding_box(css(expected))
  (x, y) = (p4.x + p4.width / 2.0 - panel.x, p4.y + p4.height / 2.0 - panel.y)
  click_at(tab, css(expected), x, y, slip: each(0.0, -1.0, 1.0))
  key_in(tab, "7m\n")

  sheet.payments[3] = payment_row("P4", "2028-01-15", "7m")
  expect saved_sheet(tab).payments.map(row => row.amount) == sheet.payments.map(row => row.amount)
}

const book = "Book the trades"

test "Book takes a holding that's typed without Enter, and books the trades" {
  tab = open_sheet(sheet_in_lots())
  tab.resize(1440, 900)
  tab.click(cell(desk.held, 1, 1))
  key_in(tab, "2038-01-15\t6\t-580k")
  click_slowly(tab, book)
  expect saved_sheet(tab).holdings.size == 4
}

test "at the foot of the page, a tap on Book takes the smallest trade and books the trades" {
  tab = desk.open_with_touch(sheet_in_lots())
  tab.resize(1024, 768)
  tab.scroll_by(css("html"), 0.0, 5000.0)
  tab.tap("Smallest trade")
  tab.press("ctrl+a")
  key_in(tab, "50k")
  tab.tap(book)
  expect column(tab, desk.held, 3) == ["−580,000.00", "−850,000.00", ""]
}
