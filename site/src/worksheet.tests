import test_tabs { BrowserTab, css, open_tab, wait }
import ./desk { cell, enter, listed, open_page, paste_at, rows }

with test_tabs

fn badge(tab: BrowserTab) -> Text { tab.texts(css(".masthead > .badge")).join(" ") }

test "the badge counts the made-up quotes until the last has gone" {
  set_time_limit(120s)
  tab = open_tab("/")
  enter(tab, cell(:payments, 1, "Amount"), "1m")
  expect badge(tab) == "12 made-up quotes remain"

  enter(tab, cell(:bonds, 7, "Price"), "101.98")
  expect badge(tab) == "11 made-up quotes remain"
  tab.click("Sort by maturity")
  wait(24h)
  tab.reload()
  expect badge(tab) == "11 made-up quotes remain"

  tab.click("Remove the 0% 15 Jun 2027")
  expect badge(tab) == "10 made-up quotes remain"
  tab.click("Undo")
  expect badge(tab) == "11 made-up quotes remain"

  paste_at(tab, :bonds, 1, "Price", "100\n".repeat(11))
  expect badge(tab) == "1 made-up quote remains"
  paste_at(tab, :bonds, 1, "Price", "99\n".repeat(12))
  expect badge(tab) == ""
}

test "a made-up quote counts through every change but one to its price" {
  set_time_limit(120s)
  tab = open_tab("/")
  enter(tab, cell(:bonds, 1, "Maturity"), "2060-01-15")
  enter(tab, cell(:bonds, 2, "Coupon"), "3")
  enter(tab, cell(:bonds, 3, "Price"), "100.230")
  tab.click("Use the 4.375% 31 Oct 2028")
  paste_at(tab, :bonds, 5, "Maturity", "\t\t98.02")
  paste_at(tab, :bonds, 13, "Maturity", "2027-05-15\t0\t99")
  tab.click("Sort by maturity")
  tab.click("Remove payment 1")
  tab.type("Settlement", "2027-12-01")
  tab.click("Conventions")
  tab.type("Coupons are paid", "Once a year")
  tab.reload()
  expect badge(tab) == "12 made-up quotes remain"

  // Her own bond is now the first, and the mark has moved with each of the others.
  enter(tab, cell(:bonds, 1, "Price"), "98")
  expect badge(tab) == "12 made-up quotes remain"
  tab.press("delete")
  expect badge(tab) == "11 made-up quotes remain"
  enter(tab, cell(:bonds, 2, "Price"), "99.43")
  expect badge(tab) == "11 made-up quotes remain"
}

// Part of the example, as the page saved it before quotes were marked as made up.
const old_sheet = `{"settlement":"2027-03-01",`
  + `"convention":{"frequency":"semiannual","keeps_month_end":false},"kink_limit_bp":50,"bonds":[`
  + `{"is_included":true,"maturity":"2027-06-15","coupon":"0","price":"98.91"},`
  + `{"is_included":false,"maturity":"2027-09-30","coupon":"2.75","price":"99.43000001"}],`
  + `"payments":[{"label":"Client redemption","date":"2027-06-15","amount":"-2500000.01"}]}`

test "a sheet that was saved before the count was kept opens as it did, with no badge" {
  tab = open_page(saved: old_sheet)
  expect rows(tab, :bonds)[..2] == [
    "15 Jun 2027 0.000% 98.9100 0.989100 3.774% 98.9100 In curve",
    "30 Sep 2027 2.750% 99.4300 99.3830 Left out",
  ]
  expect tab.texts(css(".total")) == ["−2,472,750.01"] and badge(tab) == ""
  expect rows(tab, :holdings) == ["Add a holding"] and tab.value("Lot") == "1"
  expect not tab.is_checked("Hedge with the 0% 15 Jun 2027")
  expect listed(tab) == ["1 trade", "Buy 2,500,000 of the 0% 15 Jun 2027"]
}
