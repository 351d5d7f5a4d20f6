import test_tabs { BrowserTab, css, open_tab, wait }
import ../desk {
  cell, column, desk_sheet, enter, open_page, open_sheet, rows, sheet_in_lots, small_sheet, totals,
  trades,
}
import ../rules/samples { holding_row }
import ../rules/sheet { Sheet }

with test_tabs

test "a later settlement drops the bond that has matured, and rebuilds the rest" {
  tab = open_sheet(desk_sheet())
  tab.type("Settlement", "2027-08-02")
  expect column(tab, :bonds, "Discount") == ["", "0.991684", "0.915987", "0.823393", "0.644082", ""]
  expect tab.texts(cell(:bonds, 1, "Status")) == ["Matured"]

  // The old curve counted its days from another date, so it isn't drawn behind this one.
  expect tab.count(css("path.earlier")) == 0

  tab.click("Today")
  expect tab.value("Settlement") == "2027-03-01"
}

test "a year that's only half typed changes nothing" {
  tab = open_sheet(desk_sheet())
  before = rows(tab, :bonds)
  tab.type("Settlement", "0020-01-15")
  expect rows(tab, :bonds) == before and tab.value("Settlement") == "0020-01-15"
  tab.click(cell(:bonds, 1, "Maturity"))
  expect tab.value("Settlement") == "2027-01-15"
}

test "yearly coupons give another curve, and the choice is kept" {
  tab = open_sheet(desk_sheet())
  tab.click("Conventions")
  tab.type("Coupons are paid", "Once a year")
  tab.reload()
  expect column(tab, :bonds, "Discount")
    == ["0.980000", "0.960849", "0.897813", "0.805692", "0.635417", ""]
}

test "quarterly coupons reach the holdings and the trades too" {
  tab = open_sheet(Sheet { ..sheet_in_lots(), holdings: [holding_row("2028-08-31", "5", "1m")] })
  expect column(tab, :holdings, "Worth today")[0] == "1,031,824.63"
  tab.click("Conventions")
  tab.type("Coupons are paid", "Four times a year")
  expect column(tab, :holdings, "Worth today")[0] == "1,019,353.80"
  expect column(tab, :bonds, "Discount") == ["0.980000", "0.960001", "0.896292", ""]
  expect trades(tab) == ["Buy 40,000", "Sell 1,200,000", "Sell 1,250,000"]
  expect totals(tab) == ["−425.48", "+2,433,334.20", "−1.05"]
}

test "the month-end rule moves a short month's bond to the 31st" {
  tab = open_sheet(desk_sheet())
  enter(tab, cell(:bonds, 2, "Maturity"), "2028-04-30")
  tab.click(cell(:bonds, 2, "Maturity"))
  tab.click("Its 3 payments, date by date")
  expect column(tab, :working, "Date") == ["30 Apr 2027", "30 Oct 2027", "30 Apr 2028"]
  tab.click("Conventions")
  tab.click("Month-end bonds pay at month end")
  expect column(tab, :working, "Date") == ["30 Apr 2027", "31 Oct 2027", "30 Apr 2028"]
}

test "a kink of 151 bp is doubted by a limit of 100, and not by one of 200" {
  tab = open_sheet(desk_sheet())
  enter(tab, cell(:bonds, 3, "Price"), "97.5")
  tab.click("Conventions")
  tab.type("Doubt a quote at a kink over", "100 bp")
  expect tab.count(css(".doubt")) == 1
  tab.type("Doubt a quote at a kink over", "200 bp")
  expect tab.is_visible("No kink in the forward rates is over 200 bp.")
}

// What's said beside the date, and by the total.
fn ages(tab: BrowserTab) -> List<Text> { tab.texts(css(".masthead .age, #summary .age")) }

fn twice(age: Str) -> List<Text> { List.filled(2, "Settlement was {age} ago.") }

test "an old settlement date says how old it is, and stays until it's changed" {
  tab = open_sheet(small_sheet())
  expect ages(tab) == twice("45 days") and tab.value("Settlement") == "2027-01-15"
  expect tab.texts(css(".total")) == ["*1,410,826.75"]

  tab.click("Today")
  expect ages(tab) == []
  tab.type("Settlement", "2027-03-02")
  expect ages(tab) == []
  tab.type("Settlement", "2027-02-28")
  expect ages(tab) == twice("1 day")
}

test "in a tab that's left open, every kind of change judges settlement by that day's date" {
  set_time_limit(120s)
  tab = open_tab("/")
  expect ages(tab) == []

  for index, step in [
    "price", "payment", "Undo", "Redo", "Sort by maturity", "other tab", "reload",
  ] {
    wait(24h)
    match step {
      "price" => enter(tab, cell(:bonds, 1, "Price"), "99")
      "payment" => enter(tab, cell(:payments, 1, "Amount"), "1m")
      "other tab" => enter(open_tab("/"), cell(:bonds, 1, "Price"), "98")
      "reload" => tab.reload()
      else => tab.click(step)
    }

    expect ages(tab) == twice((index + 1).with_noun("day", "days"))
    expect tab.value("Settlement") == "2027-03-01"
  }
}

test "settlement is judged by the browser's own date, and not by Greenwich's" {
  // It's 09:00 on 1 March in Greenwich, and still 28 February in Honolulu.
  tab = open_page(time_zone: "Pacific/Honolulu")
  expect ages(tab) == []
  tab.type("Settlement", "2027-02-27")
  expect ages(tab) == twice("1 day")
}
