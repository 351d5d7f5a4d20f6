import test_tabs { BrowserTab, css }
import ../desk { cell, desk_sheet, empty_sheet, enter, open_sheet }

with test_tabs

fn path(tab: BrowserTab, name: Str) -> Text { tab.attribute(css("path.{name}"), "d") else "" }

// The frame runs from 3.8% to 5%, so the first rate, 4.074%, is (5 - 4.074) / 1.2 of the way down.
// It ends on day 181 of 3,684, and the square root of that is 22.17% of the way across.
const desk_steps = "M0 77.16 H22.17 V80.83 H31.48 V66.53 H51.02 V45.53 H71 V19.52 H100"

test "the steps are the forward rates, and the dots are the zero rates" {
  tab = open_sheet(desk_sheet())
  expect tab.texts(css(".rate-tick"))
    == ["3.80%", "4.00%", "4.20%", "4.40%", "4.60%", "4.80%", "5.00%"]
  expect path(tab, "forward") == desk_steps
  expect path(tab, "zero").contains("L51.02 71.28") and path(tab, "zero").ends_with("L100 39.34")
  expect tab.attribute(css(".node[cx='100%']"), "cy") == "39.34%"
}

test "a change leaves the old steps behind it, and they part at the preceding maturity" {
  tab = open_sheet(desk_sheet())
  expect tab.count(css("path.earlier")) == 0
  enter(tab, cell(:bonds, 4, "Price"), "100.6")

  expect path(tab, "earlier") == desk_steps
  expect path(tab, "forward").starts_with("M0 77.16 H22.17 V80.83 H31.48 V66.53 H51.02 V39.")
}

test "a click on a step goes to its bond, whose stretch is shaded" {
  tab = open_sheet(desk_sheet())
  box = tab.bounding_box(css(".chart > svg"))
  tab.point_at(css(".chart > svg"), box.width * 0.6, 20.0)
  tab.pointer_down()
  tab.pointer_up()
  expect tab.attribute(css(".selected-band"), "x") == "51.02%"
  expect tab.attribute(css(".selected-band"), "width") == "19.98%"
  expect tab.attribute(cell(:bonds, 4, "Price"), "aria-selected") == "true"
}

test "with no bonds, the chart says what to do" {
  expect open_sheet(empty_sheet())
    .is_visible("Give one bond a maturity, a coupon and a price, and the curve begins.")
}
