// A small worksheet for the page tests, and the steps that they share. The figures that the tests
// expect of it were worked out apart from this code, by bisection and by moving each price in turn.
import json
import test_tabs { BrowserTab, css, open_blank_tab, wait }
import ./rules/samples { bond_row, day, holding_row, payment_row }
import ./rules/sheet { Sheet }

// The page's tables, by the panels that they're in.
pub table Table | panel: Str {
  bonds         | "#quotes"
  payments      | "#payments"
  holdings      | "#holdings"
  offsets       | "#offsets"
  working       | "#working"
}

// A test names a column by its heading.
pub fn Table.headings(self) -> List<Text> {
  match self {
    :bonds => [
      "Use", "Maturity", "Coupon", "Price", "Discount", "Forward", "Repriced", "Status",
      "Hedge", "Remove",
    ]
    :payments => ["Payment", "Date", "Amount", "Worth today", "Driven by", "Remove"]
    :holdings => ["Maturity", "Coupon", "Face value", "Worth today", "Note", "Remove"]
    :offsets => [
      "Bond", "If its price rises 1", "Loss or gain", "If its yield rises 1 bp",
      "Offset, in face value", "Cash from the trade", "Risk left",
    ]
    :working => ["Date", "Pays", "Discount", "Worth today", "Valued by"]
  }
}

pub const book = "Book the trades"

// Why an entry is refused. These are written out, so that a slip in the page's own words is seen.
pub const price_reason = "must be a price above 0 and under 1000, such as 99.52 or 99-16+"
pub const coupon_reason = "must be a percentage from 0 to 100, such as 4.25 or 4 1/4"
pub const date_reason = "must be a date from 1900 to 2199, such as 2031-02-15"
pub const amount_reason = "must be an amount up to a trillion, such as 250,000 or -1.5m"

pub fn empty_sheet() -> Sheet { Sheet { settlement: day("2027-01-15") } }

pub fn desk_sheet() -> Sheet {
  var sheet = empty_sheet()
  sheet.bonds = [
    bond_row("2027-07-15", "0", "98"),
    bond_row("2028-01-15", "6", "101.85"),
    bond_row("2029-08-31", "4", "99-16+"),
    bond_row("2032-02-15", "4.5", "100.75"),
    bond_row("2037-02-15", "3", "87.5"),
  ]
  sheet.payments = [
    payment_row("Loan", "2028-01-15", "1,030,000"),
    payment_row("Buyback", "2031-06-30", "-2.5m"),
    payment_row("Lease", "2040-01-01", "500k"),
  ]
  sheet
}

// The first three of those bonds, with one payment inside the curve and one after it.
pub fn small_sheet() -> Sheet {
  var sheet = desk_sheet()
  sheet.bonds.truncate(3)
  sheet.payments = [sheet.payments[0], payment_row("Lease", "2031-02-15", "500,000")]
  sheet
}

pub fn sheet_in_lots() -> Sheet { Sheet { ..small_sheet(), lot: 10_000 } }

// The small sheet, hedged with the 0% and the 4% in lots of 10,000.
pub fn marked_sheet() -> Sheet {
  var sheet = sheet_in_lots()
  for position in [0, 2] { sheet.bonds[position].is_marked = true }
  sheet
}

// Three rows in each grid, and then its blank one.
pub fn three_of_each() -> Sheet {
  var sheet = desk_sheet()
  sheet.bonds.truncate(3)
  sheet.holdings = List.filled(3, holding_row("2028-08-31", "5", "2m"))
  sheet
}

// A bond every half year, and a payment of its own size on each maturity but the first.
pub fn long_sheet(bond_count: Size) -> Sheet {
  var sheet = empty_sheet()
  for i in 0..bond_count {
    date = "{day("2027-02-15").plus_months(6 * (i + 1)) else panic("it's in range")}"
    sheet.bonds.push(bond_row(date, "4", "100"))
    if i > 0 { sheet.payments.push(payment_row("", date, "{i}m")) }
  }

  sheet
}

// Opens the page in a browser that has `saved` in its storage, or on a first visit if that's none.
pub fn open_page(
  saved: Str? = none,
  language: Str = "en-US",
  time_zone: Str? = none,
  has_touch: Bool = false,
  size: (Int, Int)? = none,
) -> BrowserTab {
  tab = open_blank_tab()
  tab.set_language(language)
  if time_zone is some(zone) { tab.set_time_zone(zone) }
  if has_touch { tab.add_touch_screen() }
  if size is some((width, height)) { tab.resize(width, height) }
  if saved is some(text) { tab.store(:local, "worksheet", text) }
  tab.visit("/")
  tab
}

pub fn open_sheet(sheet: Sheet, language: Str = "en-US", has_touch: Bool = false) -> BrowserTab {
  open_page(saved: json.encode(sheet), language: language, has_touch: has_touch)
}

pub fn open_on_phone() -> BrowserTab { open_page(has_touch: true, size: (390, 800)) }

pub fn inside(table: Table, selector: Str) -> Text { css("{table.panel} {selector}") }

fn under(table: Table, heading: Str) -> Text {
  position = table.headings().find(heading) else panic("{table.name} has no column {heading}")
  ":nth-child({position + 1})"
}

// Rows count from 1, and the header isn't a row. `part` is something in the cell.
pub fn cell(table: Table, row: Int, heading: Str, part: Str = "") -> Text {
  inside(table, "tr[aria-rowindex='{row + 1}'] td{under(table, heading)} {part}".trim())
}

pub fn cells(table: Table, heading: Str) -> Text {
  inside(table, "tbody tr[aria-rowindex] td{under(table, heading)}")
}

pub fn header(table: Table, heading: Str) -> Text { inside(table, "th{under(table, heading)}") }

pub fn rows(tab: BrowserTab, table: Table) -> List<Text> {
  tab.texts(inside(table, "tbody tr[aria-rowindex]"))
}

pub fn column(tab: BrowserTab, table: Table, heading: Str) -> List<Text> {
  tab.texts(cells(table, heading))
}

// Presses the keys one by one, wherever the focus is. A tab is Tab, and a new line is Enter.
pub fn key_in(tab: BrowserTab, keys: Str) {
  for key in keys.chars {
    tab.press(match key {
      '\t' => "tab"
      '\n' => "enter"
      ' ' => "space"
      else => "{key}"
    })
  }
}

pub fn enter(tab: BrowserTab, target: Str, text: Str) {
  tab.click(target)
  key_in(tab, "{text}\n")
}

pub fn retype_by_touch(tab: BrowserTab, target: Str, text: Str) {
  tab.tap(target)
  tab.press("ctrl+a")
  key_in(tab, text)
}

// Holds the button for a tenth of a second, since an instant click can hide a fault. `x` and `y`
// are from the target's corner. Half way through, the mouse slips down by `slip` pixels.
pub fn click_at(tab: BrowserTab, target: Str, x: F64, y: F64, slip: F64 = 0.0) {
  tab.point_at(target, x, y)
  tab.pointer_down()
  wait(50ms)
  if slip != 0.0 { tab.point_at(target, x, y + slip) }
  wait(50ms)
  tab.pointer_up()
}

pub fn click_slowly(tab: BrowserTab, target: Str) {
  box = tab.bounding_box(target)
  click_at(tab, target, box.width / 2.0, box.height / 2.0)
}

pub fn paste_at(tab: BrowserTab, table: Table, row: Int, heading: Str, text: Str) {
  tab.click(cell(table, row, heading))
  tab.paste(inside(table, "table"), text)
}

// Types or pastes into the first row.
pub fn put(tab: BrowserTab, table: Table, heading: Str, text: Str, is_typed: Bool) {
  if is_typed {
    enter(tab, cell(table, 1, heading), text)
  } else {
    paste_at(tab, table, 1, heading, text)
  }
}

pub fn set_lot(tab: BrowserTab, text: Str) {
  tab.type("Lot", text)
  tab.press("enter")
}

pub fn set_smallest_trade(tab: BrowserTab, text: Str) {
  tab.type("Smallest trade", text)
  tab.press("enter")
}

// Each bond's trade, as the table has it.
pub fn trades(tab: BrowserTab) -> List<Text> { column(tab, :offsets, "Offset, in face value") }

// The count of the trades, and then each of them.
pub fn listed(tab: BrowserTab) -> List<Text> { tab.texts(css("#trades :is(.count, li)")) }

// The total risk, cash and risk left.
pub fn totals(tab: BrowserTab) -> List<Text> { tab.texts(css("#offsets .totals dd")) }

// What the slider's move does to the payments, the holdings, the trades and all of them together.
pub fn slider_gains(tab: BrowserTab) -> List<Text> { tab.texts(css("#summary dd")) }

// Downloads the CSV, and returns the lines under the heading that begins with `first_column`.
pub fn downloaded(tab: BrowserTab, first_column: Str) -> List<Text> {
  tab.click("Sheet")
  tab.click("Download as CSV")
  file = tab.downloads().last() else panic("there's a file")
  lines = file.text().replace("\"", "").lines()
  heading = lines.find_where(line => line.starts_with("{first_column},")) else panic("it's there")
  below = lines[heading + 1..]
  below[..below.find("") else below.size].map(line => Text(line))
}

// What's said under a grid.
pub fn news(tab: BrowserTab, table: Table) -> Text {
  tab.texts(inside(table, ".entry-grid [role=status]")).join(" ")
}

pub fn refusal(line: Int, text: Str, label: Str, reason: Str) -> Text {
  "Nothing was changed. Line {line} of the paste has \"{text}\" under {label}: {reason}"
}

pub fn saved_sheet(tab: BrowserTab) -> Sheet {
  json.try_decode<Sheet>(tab.stored(:local, "worksheet") else "") else panic("it's saved")
}

// A grid draws only the rows that are in view, so these come from what's saved.
pub fn saved_dates(tab: BrowserTab, table: Table) -> List<Text> {
  sheet = saved_sheet(tab)
  dates = if table is :bonds {
    sheet.bonds.filter_map(row => row.maturity)
  } else {
    sheet.payments.filter_map(row => row.date)
  }

  dates.map(date => "{date}")
}
