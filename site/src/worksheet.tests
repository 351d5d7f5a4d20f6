import test_tabs { BrowserTab, css, open_tab, wait }
import ./desk { bonds, cell, enter, expected, paste_at }

with test_tabs

fn badge(tab: BrowserTab) -> Text { tab.texts(css(".masthead .badge")).join(" ") }

test "the badge counts the made-up quotes until the last has gone" {
  set_time_limit(120s)
  tab = open_tab("/")
  enter(tab, cell(expected, 1, 3), "1m")
  expect badge(tab) == "12 made-up quotes remain"

  enter(tab, cell(bonds, 7, 4), "101.98")
  expect badge(tab) == "11 made-up quotes remain"
  tab.click("Sort by maturity")
  wait(24h)
  tab.reload()
  expect badge(tab) == "11 made-up quotes remain"

  tab.click("Remove the 0% 15 Jun 2027")
  expect badge(tab) == "10 made-up quotes remain"
  tab.click("Undo")
  expect badge(tab) == "11 made-up quotes remain"

  paste_at(tab, bonds, 1, 4, "100\n".repeat(11))
  expect badge(tab) == "1 made-up quote remains"
  paste_at(tab, bonds, 1, 4, "99\n".repeat(12))
  expect badge(tab) == ""
}
