import test_tabs { css }
import ../desk {
  Table, amount_reason, cell, column, coupon_reason, desk_sheet, empty_sheet, inside, key_in, news,
  open_sheet, paste_at, price_reason, refusal, rows, three_of_each,
}
import ./column_texts { Texts, columns_of }

with test_tabs

test "a refused paste names its wrong cell, until one is taken" {
  tab = open_sheet(empty_sheet())
  paste_at(
    tab,
    :bonds,
    1,
    "Maturity",
    "2027-07-15\t0\t98\n2028-01-15\t6\tn/a\n2029-08-31\t4\t99-16+",
  )
  expect news(tab, :bonds)
    == `Nothing was changed. Line 2 of the paste has "n/a" under Price: ` + price_reason
  expect rows(tab, :bonds) == ["Add a bond"] and tab.is_disabled("Undo")

  paste_at(
    tab,
    :bonds,
    1,
    "Maturity",
    "2027-07-15\t0\t98\n2028-01-15\t6\t101.85\n2029-08-31\t4\t99-16+",
  )
  expect news(tab, :bonds) == "Changed 9 cells"
  expect column(tab, :bonds, "Discount") == ["0.980000", "0.960291", "0.896824", ""]
}

test "lines count from the top of the paste, and its refusal isn't a step to undo" {
  var sheet = desk_sheet()
  sheet.bonds.truncate(3)
  tab = open_sheet(sheet)
  tab.click("Use the 6% 15 Jan 2028")
  paste_at(tab, :bonds, 2, "Price", "101,9\n99.6")

  expect news(tab, :bonds) == refusal(1, "101,9", "Price", price_reason)
  expect column(tab, :bonds, "Price") == ["98.0000", "101.8500", "99.5156", ""]
  tab.click("Undo")
  expect tab.is_checked("Use the 6% 15 Jan 2028") and tab.is_disabled("Undo")
}

test "an empty line counts, and the first of two wrong cells is named" {
  tab = open_sheet(empty_sheet())
  paste_at(tab, :bonds, 1, "Maturity", "2027-07-15\t0\t98\n\n2029-08-31\tx\ty")
  expect news(tab, :bonds) == refusal(3, "x", "Coupon", coupon_reason)
}

test "a refused paste of payments names its wrong cell" {
  tab = open_sheet(desk_sheet())
  paste_at(tab, :payments, 4, "Payment", "Fee\t2030-01-15\t250k\nFine\t2031-02-15\t1,5")
  expect news(tab, :payments) == refusal(2, "1,5", "Amount", amount_reason)
}

test "one value that's pasted over a block is refused under the first column that won't take it" {
  tab = open_sheet(desk_sheet())
  tab.click(cell(:bonds, 3, "Price"))
  for key in ["shift+left", "shift+up"] { tab.press(key) }
  tab.paste(inside(:bonds, "table"), "0")
  expect news(tab, :bonds) == refusal(1, "0", "Price", price_reason)
  tab.paste(inside(:bonds, "table"), "x")
  expect news(tab, :bonds) == refusal(1, "x", "Coupon", coupon_reason)
}

test "a line break inside a spreadsheet's cell doesn't begin a line" {
  tab = open_sheet(desk_sheet())
  paste_at(tab, :payments, 4, "Payment", "\"Fee\nin two parts\"\t\t1\nFine\t\tx")
  expect news(tab, :payments) == refusal(2, "x", "Amount", amount_reason)
}

test "a text is cut short after 40 characters, and still fits a phone" {
  tab = open_sheet(desk_sheet())
  tab.resize(390, 800)
  forty = "Ŵ".repeat(40)
  paste_at(tab, :bonds, 1, "Price", "  {forty} ")
  expect news(tab, :bonds) == refusal(1, forty, "Price", price_reason)
  paste_at(tab, :bonds, 2, "Price", "{forty}é")
  expect news(tab, :bonds) == refusal(1, "{forty}…", "Price", price_reason)
  expect not tab.overflows_horizontally(css("html"))
}

test "a paste that's too wide for the grid says that it doesn't fit" {
  tab = open_sheet(desk_sheet())
  paste_at(tab, :payments, 1, "Amount", "x\t2\t3\t4\t5")
  expect news(tab, :payments) == "Nothing was pasted, since it doesn't fit here."
}

test "after a refusal the cursor is where it was, and the next entry clears the message" {
  tab = open_sheet(desk_sheet())
  paste_at(tab, :bonds, 2, "Coupon", "6\t101\n4\tx")
  tab.paste(inside(:bonds, "table"), "")
  expect news(tab, :bonds) == refusal(2, "x", "Price", price_reason)
  key_in(tab, "5\n")
  expect news(tab, :bonds) == "" and tab.texts(cell(:bonds, 2, "Coupon")) == ["5.000%"]
}

test "a paste goes to the grid that has the focus, and to no other" {
  tab = open_sheet(desk_sheet())
  tab.click(cell(:bonds, 5, "Maturity"))
  paste_at(tab, :payments, 3, "Date", "2/15/46")
  expect tab.texts(cell(:payments, 3, "Date")) == ["15 Feb 2046"]
  expect tab.texts(cell(:bonds, 5, "Maturity")) == ["15 Feb 2037"]
}

type Filling = good | empty | bad
data DrawnCell { filling: Filling, choice: Int where 0 <= it <= 2 }
type DrawnLine = List<DrawnCell> where it.size <= 3

// It lands on a row that's filled in or on the blank one, and may run past the end.
data DrawnPaste {
  grid: Int where 0 <= it <= 2,
  row: Int where 1 <= it <= 4,
  column: Int where 1 <= it <= 3,
  lines: List<DrawnLine> where 1 <= it.size <= 5,
  has_carriage_returns: Bool,
}

type DrawnPastes = List<DrawnPaste> where 3 <= it.size <= 4

// Returns the text to paste, and the refusal that each of its bad cells would get.
fn DrawnPaste.written(self, columns: [Texts]) -> (Text, List<Text>) {
  var pasted = "", refusals = List<Text>()
  for index, line in @lines {
    var texts = List<Text>()
    for offset, drawn in line {
      under = columns[@column - 1 + offset]
      is_bad = drawn.filling is :bad and not under.bad.is_empty()
      choices = if is_bad { under.bad } else { under.good }
      text = if drawn.filling is :empty { "" } else { choices[drawn.choice % choices.size] }
      if is_bad {
        refusals.push(refusal(index + 1, text, under.label, under.reason))
      }

      texts.push(text)
    }

    pasted.add(texts.join("\t") + if @has_carriage_returns { "\r\n" } else { "\n" })
  }

  (pasted, refusals)
}

test "a paste is taken, or else names its first bad cell and changes nothing" (
  pastes: DrawnPastes,
) {
  set_time_limit(120s)
  tab = open_sheet(three_of_each())
  saved = tab.stored(:local, "worksheet")

  for paste in pastes {
    table = [Table.bonds, Table.payments, Table.holdings][paste.grid]
    (pasted, refusals) = paste.written(columns_of(table))

    // A click in the first column would untick a bond.
    tab.click(cell(table, paste.row, table.headings()[paste.column]))
    tab.press("left")
    tab.paste(inside(table, "table"), pasted)

    if refusals.first() is some(first) {
      expect news(tab, table) == first
      expect tab.stored(:local, "worksheet") == saved and tab.is_disabled("Undo")
    } else {
      expect news(tab, table).starts_with("Changed")
      if tab.is_enabled("Undo") { tab.click("Undo") }
    }
  }
}
