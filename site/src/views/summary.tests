import test_tabs { css }
import ../desk { Table, desk_sheet, long_sheet, open_sheet, paste_at, sheet_in_lots, slider_gains }
import ../rules/samples { holding_row, payment_row }

with test_tabs

test "the total is of the payments that have a value, and says how many haven't" {
  tab = open_sheet(desk_sheet())
  paste_at(tab, :payments, 4, "Payment", "Old\t2026-01-01\t5m")
  expect tab.texts(css(".total")) == ["*−801,435.91"]
  expect tab.is_visible("3 payments valued at 15 Jan 2027, leaving out 1 with no value.")
}

test "the payments and the holdings each have their own count, total and stars" {
  var sheet = sheet_in_lots()
  sheet.payments += [payment_row("", "2030-01-15", "-250k"), payment_row("", "2027-01-14", "1000")]
  sheet.holdings = [
    holding_row("2030-05-15", "3", "200k"),
    holding_row("2032-02-15", "4.5", "-100k"),
    holding_row("2027-01-15", "5", "1m"),
  ]
  expect open_sheet(sheet).texts(css("#summary p")) == [
    "3 payments valued at 15 Jan 2027, leaving out 1 with no value.",
    "*1,190,128.81",
    "* Includes 2 payments after the last bond.",
    "2 holdings, leaving out 1 with no value",
    "*90,467.09",
    "* Includes 2 holdings after the last bond.",
  ]
}

test "when yields move either way, the offsets cancel nearly all of the change" {
  tab = open_sheet(desk_sheet())
  expect slider_gains(tab) == ["+11,363.66", "0.00", "−11,338.14", "+25.52"]
  tab.type("If every bond's yield rises 25 bp", "-50")
  expect tab.is_visible("If every bond's yield falls 50 bp")
  expect slider_gains(tab) == ["−22,649.38", "0.00", "+22,757.99", "+108.61"]
}

test "the slider follows a drag that strays off its track" {
  tab = open_sheet(sheet_in_lots())
  slider = css("#summary input")
  track = tab.bounding_box(slider)

  // The handle starts at 25, on a track that runs from -200 to 200.
  tab.point_at(slider, track.width * 225.0 / 400.0, track.height / 2.0)
  tab.pointer_down()
  tab.point_at(slider, track.width * 0.8, -30.0)
  tab.point_at(slider, track.width - 1.0, track.height / 2.0)
  tab.pointer_up()
  expect tab.is_visible("If every bond's yield rises 200 bp")
  expect slider_gains(tab) == ["−51,315.03", "0.00", "+51,415.28", "+100.25"]
}

test "the totals stay in view beside the holdings, and never cover the table below" {
  tab = open_sheet(long_sheet(39))
  tab.resize(1280, 700)
  tab.scroll_by(css("html"), 0.0, tab.bounding_box(css(Table.payments.panel)).y + 400.0)
  expect 0.0 <= tab.bounding_box(css("#summary")).y <= 20.0

  tab.hover(css(".method"))
  expect not tab.bounding_box(css("#summary")).overlaps(tab.bounding_box(css("#offsets")))
}
