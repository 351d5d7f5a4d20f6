import test_tabs { BrowserTab, css, wait }
import ../desk { Table, book, listed, long_sheet, open_sheet, paste_at, small_sheet, totals }

with test_tabs

fn sign(tab: BrowserTab, panel: Str) -> Text {
  wait(100ms)
  tab.texts(css("{panel} .more-rows")).join(" ")
}

test "every table says when it has more rows, and on which side" {
  set_time_limit(120s)
  tab = open_sheet(long_sheet(39))
  tab.click(book)
  paste_at(tab, :bonds, 2, "Maturity", "2050-02-15")
  tab.click(css("#working summary"))

  for (table, count) in [
    (Table.bonds, 39),
    (Table.payments, 38),
    (Table.holdings, 39),
    (Table.offsets, 39),
    (Table.working, 47),
  ] {
    panel = table.panel
    expect sign(tab, panel) == "{count} rows in all. Scroll for more below."
    tab.scroll_by(css("{panel} .data-table"), 0.0, 100.0)
    expect sign(tab, panel) == "{count} rows in all. Scroll for more above and below."
    tab.scroll_by(css("{panel} .data-table"), 0.0, 5000.0)
    expect sign(tab, panel) == "{count} rows in all. Scroll for more above."
  }
}

test "the sign comes and goes with the rows" {
  tab = open_sheet(small_sheet())
  expect sign(tab, "main") == ""
  paste_at(tab, :holdings, 1, "Maturity", "2028-01-15\t6\t1\n".repeat(17))
  expect sign(tab, "main").starts_with("17 rows in all.")
  tab.click("Undo")
  expect sign(tab, "main") == ""
}

test "on a phone, even a few bonds' cards have the sign" {
  tab = open_sheet(long_sheet(8))
  tab.resize(390, 800)
  expect sign(tab, "#offsets") == "8 rows in all. Scroll for more below."
}

test "the totals are read without scrolling the table, and cover the rows that are out of sight" {
  tab = open_sheet(long_sheet(39))
  table = tab.bounding_box(css("#offsets .data-table"))
  expect tab.bounding_box(css("#offsets .totals")).y >= table.y + table.height

  // Every bond is at 100, with 153 of its coupon's 184 days gone. Each trade's cash is rounded.
  sold = listed(tab)[1..].sum(trade => {
    number_in(trade.words().list()[1]) * if trade.starts_with("Sell") { 1.0 } else { -1.0 }
  })

  expect number_in(totals(tab)[1]).is_near(sold * (1.0 + 0.02 * 153.0 / 184.0), 39.0 * 0.005)
}

fn number_in(figure: Str) -> F64 {
  figure.replace(",", "").to_float() else panic("it's a number")
}
