import test_tabs { BrowserTab, css, open_tab, wait }
import ./desk {
  Table, book, cell, column, desk_sheet, enter, inside, key_in, listed, marked_sheet, open_on_phone,
  open_page, open_sheet, paste_at, rows, set_lot, totals,
}
import ./rules/samples { bond_row, holding_row }
import ./rules/sheet { BondRow, Sheet }

with test_tabs

test "a first visit shows the example, with every bond repriced to its quote" {
  tab = open_tab("/")
  expect column(tab, :bonds, "Price").size == 13
    and column(tab, :bonds, "Repriced") == column(tab, :bonds, "Price")
}

test "each table has the headings that the tests know its columns by" {
  tab = open_sheet(desk_sheet())
  tab.click(css("#working summary"))
  for table in Table.all { expect tab.texts(inside(table, "th")) == table.headings() }
}

test "the example opens on its doubtful quote, and mending that clears the doubt" {
  tab = open_tab("/")
  expect tab.is_visible("Step 7 of 12: the 4.25% 30 Apr 2031")
  enter(tab, cell(:bonds, 7, "Price"), "101.9")
  expect tab.is_visible("No kink in the forward rates is over 50 bp.")
}

test "README.md's example gives its figures on any day, whatever sheet was there" {
  set_time_limit(120s)
  wait(each(0, 3650) * 24h)
  var earlier = Sheet { ..marked_sheet(), smallest_trade: 600_000 }
  earlier.convention.frequency = :annual
  tab = if each(false, true) { open_sheet(earlier) } else { open_tab("/") }

  for label in ["Sheet", "Load the example", "Sheet", "Start a blank sheet"] { tab.click(label) }
  tab.type("Settlement", "2027-01-15")
  tab.click(css(".prompt", text: "Add a bond"))
  key_in(tab, "2027-07-15\t0\t98\n2028-01-15\t6\t101.85\n2029-08-31\t4\t99-16+\n")
  expect column(tab, :bonds, "Discount") == ["0.980000", "0.960291", "0.896824", ""]

  tab.click(css(".prompt", text: "Add a payment"))
  key_in(tab, "Loan\t2028-01-15\t1,030,000\nLease\t2031-02-15\t500k\n")
  expect column(tab, :payments, "Worth today") == ["989,100.00", "*421,726.75", ""]
  expect tab.texts(css(".total")) == ["*1,410,826.75"]

  set_lot(tab, "10,000")
  expect listed(tab) == [
    "3 trades",
    "Buy 30,000 of the 0% 15 Jul 2027",
    "Sell 580,000 of the 6% 15 Jan 2028",
    "Sell 850,000 of the 4% 31 Aug 2029",
  ]
  expect totals(tab)[0] == "−265.24" and totals(tab)[2] == "−1.27"

  tab.click(book)
  expect column(tab, :holdings, "Face value") == ["30,000.00", "−580,000.00", "−850,000.00", ""]
  expect listed(tab) == ["No trades"]
}

// All that names a bond outside its own grid, and is in order of maturity.
fn what_names_bonds(tab: BrowserTab) -> List<Text> {
  rows(tab, :payments) + rows(tab, :offsets) + tab.texts(css("#probe li, #doubts p, .flag"))
}

test "each figure is put down to the right bond when the rows aren't in the curve's order" {
  var sheet = desk_sheet()
  sheet.bonds[2] = bond_row("2029-08-31", "4", "97.5")
  in_order = what_names_bonds(open_sheet(sheet))
  expect in_order.has("4% 31 Aug 2029?")

  unticked = BondRow { ..bond_row("2030-05-15", "7", "108"), is_included: false }
  sheet.bonds = [unticked, BondRow {}] + sheet.bonds.reversed()
  tab = open_sheet(sheet)
  expect what_names_bonds(tab) == in_order
  expect column(tab, :bonds, "Status")[2..7]
    == ["In curve", "In curve", "Doubtful", "In curve", "In curve"]
}

const unreadable_notice = "The sheet that's saved in this browser couldn't be read, so this is the"
  + " example. Your first change will replace the saved sheet."

test "saved text that can't be read gives the example, and a notice until the first change" {
  saved = each(`{oops`, `{"settlement":"2027-01-15","bonds":[{"price":"-4"}]}`)
  tab = open_page(saved: saved)
  expect tab.is_visible("12 made-up quotes remain") and tab.is_visible(unreadable_notice)
  tab.reload()
  expect tab.is_visible(unreadable_notice) and tab.stored(:local, "worksheet") == saved

  enter(tab, cell(:bonds, 1, "Price"), "99")
  expect not tab.is_visible(unreadable_notice)
  tab.reload()
  expect not tab.is_visible(unreadable_notice)
    and tab.texts(cell(:bonds, 1, "Price")) == ["99.0000"]
}

test "saved text that can't be read outlasts every step that changes nothing" {
  set_time_limit(120s)
  tab = open_page(saved: `{oops`)

  for step in ["same price", "refused paste", "Sort by maturity", "Today", "Load the example"] {
    match step {
      "same price" => enter(tab, cell(:bonds, 1, "Price"), "98.910")
      "refused paste" => paste_at(tab, :bonds, 1, "Price", "99\nx")
      "Load the example" => for label in ["Sheet", step] { tab.click(label) }
      else => tab.click(step)
    }

    expect (step, tab.stored(:local, "worksheet") else "") == (step, `{oops`)
  }

  expect tab.is_visible(unreadable_notice)
}

test "a first visit isn't told that a sheet couldn't be read" {
  expect not open_tab("/").is_visible(unreadable_notice)
}

test "the page fits a phone, and a price can be changed by touch" {
  tab = open_on_phone()
  expect not tab.overflows_horizontally(css("html"))

  tab.tap(cell(:bonds, 1, "Price"))
  tab.type(css("#quotes input[aria-label='Price']"), "99")
  tab.press("enter")
  expect column(tab, :bonds, "Discount")[0] == "0.990000"
}

test "the wildest quotes that can be typed leave every panel standing" {
  pasted = each(
    "2027-01-16\t0\t999.9\n2027-01-17\t0\t0.00000001\n2027-01-18\t100\t999",
    "2199-12-31\t100\t0.00000001\n2199-12-30\t0\t999\n2027-01-16\t100\t0.001",
    "2027-01-16\t0\t0.00000001",
  )
  var sheet = desk_sheet()
  sheet.bonds = []
  sheet.holdings = [holding_row("2027-01-17", "5", "1000b"), holding_row("2199-12-31", "0", "-1")]
  tab = open_sheet(sheet)
  paste_at(tab, :bonds, 1, "Maturity", pasted)
  if each(false, true) { tab.click(cell(:bonds, 1, "Hedge", part: "input")) }

  expect tab.count(css(".panel")) == 8 and tab.count(css(".node")) > 0
  expect not tab.screen().contains("NaN") and not tab.screen().contains("Infinity")
}

test "clicking and typing at random breaks nothing" {
  set_time_limit(120s)
  open_tab("/").run_random_steps(50)
}
