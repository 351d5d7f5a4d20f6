import test_tabs { BrowserTab, css }
import ../desk { desk_sheet, open_sheet }

with test_tabs

fn drivers(tab: BrowserTab) -> List<Text> { tab.texts(css("#probe li")) }

test "any date has its value, its rates and the three quotes that drive it most" {
  tab = open_sheet(desk_sheet())
  tab.type("100 paid on", "2031-06-30")
  expect tab.texts(css("#probe strong")) == ["82.6625"]
  expect tab.is_visible("Zero rate 4.272%, forward rate 4.454%.")
  expect drivers(tab)
    == ["4.5% 15 Feb 2032 +0.7159", "4% 31 Aug 2029 +0.1638", "6% 15 Jan 2028 −0.0392"]
  expect tab.count(css("li:nth-child(3) .pull.loss")) == 1 and tab.count(css(".pull.loss")) == 1
  expect tab.attribute(css("li:nth-child(2) .pull"), "style") == "width: 22.9%;"

  // The chart's dots are on the zero rate and the forward rate.
  expect tab.count(css(".probe-dot[cy='60.71%'], .probe-dot[cy='45.53%']")) == 2
  expect tab.count(css(".probe-dot[cy='45.53%']")) == 1
}

test "a date before settlement or after the last bond says so" {
  tab = open_sheet(desk_sheet())
  tab.type("100 paid on", "2026-12-31")
  expect tab.is_visible("is before settlement.") and drivers(tab) == []
  tab.type("100 paid on", "2040-01-01")
  expect tab.texts(css("#probe strong")) == ["55.2053"]
  expect tab.has_text(css(".rates"), "forward rate 4.766%, carried on from the last bond.")
  expect tab.count(css(".probe-line")) == 0
}

test "the date follows the pointer over the chart" {
  tab = open_sheet(desk_sheet())
  box = tab.bounding_box(css(".chart > svg"))
  tab.point_at(css(".chart > svg"), box.width * 0.1, 20.0)

  // A tenth of the way across is a hundredth of the 3,684 days.
  expect tab.value("100 paid on") == "2027-02-21"
  expect tab.attribute(css(".probe-line"), "x1") == "10.02%"
  expect drivers(tab).size == 1
}

test "the arrow keys move the date from one maturity to the next" {
  tab = open_sheet(desk_sheet())
  tab.press_in("Date on the curve", "right")
  expect tab.value("100 paid on") == "2029-08-31"
  tab.press("left")
  expect tab.texts(css("#probe strong")) == ["96.0291"]
  expect drivers(tab) == ["6% 15 Jan 2028 +0.9709", "0% 15 Jul 2027 −0.0291"]
}
