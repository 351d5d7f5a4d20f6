import test_tabs { css }
import ../desk { Table, desk_sheet, long_sheet, open_sheet, paste_at }

with test_tabs

test "the total is of the payments that have a value, and says how many haven't" {
  tab = open_sheet(desk_sheet())
  paste_at(tab, :payments, 4, "Payment", "Old\t2026-01-01\t5m")
  expect tab.texts(css(".total")) == ["*−801,435.91"]
  expect tab.is_visible("3 payments valued at 15 Jan 2027, leaving out 1 with no value.")
}

test "when yields move either way, the offsets cancel nearly all of the change" {
  tab = open_sheet(desk_sheet())
  expect tab.texts(css("#summary dd")) == ["+11,363.66", "0.00", "−11,338.14", "+25.52"]
  tab.type("If every bond's yield rises 25 bp", "-50")
  expect tab.is_visible("If every bond's yield falls 50 bp")
  expect tab.texts(css("#summary dd")) == ["−22,649.38", "0.00", "+22,757.99", "+108.61"]
}

test "the totals stay in view beside the holdings, and never cover the table below" {
  tab = open_sheet(long_sheet(39))
  tab.resize(1280, 700)
  tab.scroll_by(css("html"), 0.0, tab.bounding_box(css(Table.payments.panel)).y + 400.0)
  expect 0.0 <= tab.bounding_box(css("#summary")).y <= 20.0

  tab.hover(css(".method"))
  expect not tab.bounding_box(css("#summary")).overlaps(tab.bounding_box(css("#offsets")))
}
