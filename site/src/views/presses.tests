import json
import test_tabs { BrowserTab, css, open_tab }
import ../desk {
  Table, book, cell, cells, click_at, click_slowly, column, desk_sheet, header, inside, key_in,
  long_sheet, open_on_phone, open_sheet, saved_sheet, sheet_in_lots,
}
import ../rules/entries { Amount, Coupon }
import ../rules/samples { bond_row, holding_row, payment_row }
import ../rules/sheet { Sheet }

with test_tabs

test "pressing a cell of a grid that's only partly in view doesn't move the page" {
  tab = open_tab("/")
  target = cell(:payments, 2, "Date")
  tab.hover(target)
  before = tab.bounding_box(target)
  tab.pointer_down()
  expect tab.bounding_box(target) == before
}

test "on a phone, the first tap on a bond's box works it, however far the grid is scrolled" {
  set_time_limit(120s)
  tab = open_on_phone()
  (box, scrolled) =
    (each("Hedge with the 0% 15 Jun 2027", "Use the 0% 15 Jun 2027"), each(0.0, 1000.0))
  tab.scroll_by(css("#quotes .data-table"), scrolled, 0.0)
  was_ticked = tab.is_checked(box)
  tab.tap(box)
  expect tab.is_checked(box) != was_ticked
}

test "with an entry open, a click in another grid edits the row that was pressed" {
  tab = open_tab("/")
  tab.resize(1440, 900)
  click_slowly(tab, cell(:bonds, 7, "Price"))
  key_in(tab, "101.97")
  tab.scroll_by(css("html"), 0.0, 400.0)
  click_slowly(tab, cell(:payments, 3, "Amount"))
  key_in(tab, "7m\n")

  expect tab.texts(cell(:bonds, 7, "Price")) == ["101.9700"]
  expect column(tab, :payments, "Amount")[2..4] == ["7,000,000.00", "−3,000,000.00"]
  expect tab.texts(css(".total")) == ["6,495,288.96"]
}

fn forty_payments() -> Sheet {
  payments = List.filled_by(40, i => payment_row("P{i + 1}", "2028-01-15", "{i + 1}k"))
  Sheet { ..sheet_in_lots(), payments }
}

test "in a scrolled grid, a click on a row that's partly under the heading edits that row" {
  var sheet = forty_payments()
  tab = open_sheet(sheet)
  tab.resize(1440, 900)
  tab.scroll_by(css("html"), 0.0, 700.0)
  tab.scroll_by(inside(:payments, ".scroller"), 0.0, 100.0)
  p4 = tab.bounding_box(cell(:payments, 4, "Amount"))
  expect p4.overlaps(tab.bounding_box(header(:payments, "Amount")))

  // Pointing at the cell itself would first scroll it clear of the heading.
  panel = tab.bounding_box(css(Table.payments.panel))
  (x, y) = (p4.x + p4.width / 2.0 - panel.x, p4.y + p4.height / 2.0 - panel.y)
  click_at(tab, css(Table.payments.panel), x, y, slip: each(0.0, -1.0, 1.0))
  key_in(tab, "7m\n")

  sheet.payments[3] = payment_row("P4", "2028-01-15", "7m")
  expect saved_sheet(tab).payments.map(row => row.amount) == sheet.payments.map(row => row.amount)
}

test "Book takes a holding that's typed without Enter, and books the trades" {
  tab = open_sheet(sheet_in_lots())
  tab.resize(1440, 900)
  tab.click(cell(:holdings, 1, "Maturity"))
  key_in(tab, "2038-01-15\t6\t-580k")
  click_slowly(tab, book)
  expect saved_sheet(tab).holdings.size == 4
}

test "at the foot of the page, a tap on Book takes the smallest trade and books the trades" {
  tab = open_sheet(sheet_in_lots(), has_touch: true)
  tab.resize(1024, 768)
  tab.scroll_by(css("html"), 0.0, 5000.0)
  tab.tap("Smallest trade")
  tab.press("ctrl+a")
  key_in(tab, "50k")
  tab.tap(book)
  expect column(tab, :holdings, "Face value") == ["−580,000.00", "−850,000.00", ""]
}

// Each of these makes the page longer or shorter once it's kept or refused.
table Entry | target: Text                  | typed: Str {
  mended    | cell(:bonds, 3, "Price")      | "99"
  new_row   | cell(:payments, 4, "Payment") | "F"
  refused   | cell(:payments, 1, "Date")    | "x"
  setting   | "Smallest trade"              | "1m"
}

table Target  | target: Text {
  amount      | cell(:payments, 2, "Amount")
  face_value  | cell(:holdings, 2, "Face value")
  hedge_box   | "Hedge with the 6% 15 Jan 2028"
  remove      | "Remove holding 2"
  book_button | book
}

fn Target.has_acted(self, sheet: Sheet) -> Bool {
  match self {
    :amount => sheet.payments[1].amount == Amount.read("7")
    :face_value => sheet.holdings[1].face_value == Amount.read("7")
    :hedge_box => sheet.bonds[1].is_marked
    :remove => sheet.holdings[1].coupon == Coupon.read("3")
    :book_button => sheet.holdings.size > 3
  }
}

fn click_or_tap(tab: BrowserTab, target: Str, is_by_touch: Bool) {
  if is_by_touch { tab.tap(target) } else { click_slowly(tab, target) }
}

test "whatever entry is open, a click or a tap acts on what was pressed" {
  set_time_limit(120s)
  var sheet = Sheet { ..desk_sheet(), lot: 10_000 }
  sheet.bonds[2] = bond_row("2029-08-31", "4", "97.5")
  sheet.holdings = List.filled_by(3, i => holding_row("2030-05-15", "{i + 1}", "1m"))

  // The tallest window has the whole page in it, so scrolling can't make up for anything.
  (is_by_touch, width, height) = each((false, 1440, 900), (false, 1440, 3000), (true, 1024, 3000))
  tab = open_sheet(sheet, has_touch: is_by_touch)
  tab.resize(width, height)
  entry = Entry.all[each(0..4)]

  for pressed in Target.all {
    click_or_tap(tab, entry.target, is_by_touch)
    if is_by_touch or entry is :setting { tab.press("ctrl+a") }
    key_in(tab, entry.typed)
    click_or_tap(tab, pressed.target, is_by_touch)
    if pressed is :amount | :face_value {
      if is_by_touch { tab.press("ctrl+a") }
      key_in(tab, "7\n")
    }

    expect Target.all.filter(other => other.has_acted(saved_sheet(tab))) == [pressed]
    tab.store(:local, "worksheet", json.encode(sheet))
    tab.reload()
  }
}

test "however a grid is scrolled, a click selects just the cell that's pressed, even if it slips" {
  set_time_limit(120s)
  (table, label) =
    each((Table.bonds, "Coupon"), (Table.payments, "Amount"), (Table.holdings, "Face value"))
  scrolled = each(100.0, 313.0)
  holdings = List.filled_by(39, i => holding_row("2030-05-15", "3", "{i + 1}k"))
  tab = open_sheet(Sheet { ..long_sheet(39), holdings })
  tab.hover(css(table.panel))
  tab.scroll_by(inside(table, ".scroller"), 0.0, scrolled)
  (panel, box) = (tab.bounding_box(css(table.panel)), tab.bounding_box(inside(table, ".scroller")))
  heading = tab.bounding_box(header(table, label))
  (x, top, bottom) = (heading.x + 30.0, heading.y + heading.height, box.y + box.height)

  // Two pixels inside the rows' top edge, their bottom edge, and the line between two of them.
  line = tab.bounding_box(cell(table, 15, label)).y
  for (y, slip) in [(top + 2.0, 1.0), (bottom - 2.0, -1.0), (line + 2.0, -3.0), (line - 2.0, 3.0)] {
    under =
      tab.bounding_boxes(cells(table, label)).filter(other => other.y <= y < other.y + other.height)
    click_at(tab, css(table.panel), x - panel.x, y - panel.y, slip: slip)
    expect tab.bounding_boxes(inside(table, "td[aria-selected=true]")) == under
  }
}

test "a drag selects a block, even of two rows from the very edge of one" {
  tab = open_sheet(sheet_in_lots())
  (from, slip, selected) = each((30.0, 16.0, 2), (16.0, 64.0, 3))
  click_at(tab, cell(:bonds, 1, "Price"), 40.0, from, slip: slip)
  expect tab.count(inside(:bonds, "td[aria-selected=true]")) == selected
}

test "with an entry open, a double click opens the cell that it began on" {
  tab = open_tab("/")
  tab.resize(1440, each(900, 3000))
  tab.click(cell(:bonds, 7, "Price"))
  key_in(tab, "101.97")
  tab.double_click(cell(:payments, 3, "Amount"))
  expect tab.value(inside(:payments, "input")) == "6500000"
}

test "a press on a part of the chart that the entry then moves doesn't move the page" {
  tab = open_tab("/")
  tab.click(cell(:bonds, 7, "Price"))
  key_in(tab, "101.5")
  (chart, flag) = (tab.bounding_box(css(".chart")), tab.bounding_box(css(".flagged")))
  click_at(tab, css(".chart"), flag.x + 5.0 - chart.x, flag.y + 5.0 - chart.y)
  expect tab.texts(cell(:bonds, 7, "Price")) == ["101.5000"]
  expect tab.bounding_box(css(".chart")).y == chart.y
}
