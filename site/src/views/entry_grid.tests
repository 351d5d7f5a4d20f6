import test_tabs { BrowserTab, css }
import ../desk {
  Table, amount_reason, cell, coupon_reason, date_reason, desk_sheet, empty_sheet, enter, inside,
  key_in, news, open_sheet, paste_at, price_reason, put, refusal, rows, saved_dates, saved_sheet,
  sheet_in_lots,
}
import ../rules/samples { day, holding_row }
import ../rules/sheet { Sheet }

with test_tabs

test "a refused paste names its wrong cell, until one is taken" {
  tab = open_sheet(empty_sheet())
  paste_at(
    tab,
    :bonds,
    1,
    "Maturity",
    "2027-07-15\t0\t98\n2028-01-15\t6\tn/a\n2029-08-31\t4\t99-16+",
  )
  expect news(tab, :bonds)
    == `Nothing was changed. Line 2 of the paste has "n/a" under Price: ` + price_reason
  expect rows(tab, :bonds) == ["Add a bond"] and tab.is_disabled("Undo")

  paste_at(
    tab,
    :bonds,
    1,
    "Maturity",
    "2027-07-15\t0\t98\n2028-01-15\t6\t101.85\n2029-08-31\t4\t99-16+",
  )
  expect news(tab, :bonds) == "Changed 9 cells"
  expect desk.column(tab, :bonds, "Discount") == ["0.980000", "0.960291", "0.896824", ""]
}

test "lines count from the top of the paste, and its refusal isn't a step to undo" {
  var sheet = desk_sheet()
  sheet.bonds.truncate(3)
  tab = open_sheet(sheet)
  tab.click("Use the 6% 15 Jan 2028")
  paste_at(tab, :bonds, 2, "Price", "101,9\n99.6")

  expect news(tab, :bonds) == refusal(1, "101,9", "Price", price_reason)
  expect desk.column(tab, :bonds, "Price") == ["98.0000", "101.8500", "99.5156", ""]
  tab.click("Undo")
  expect tab.is_checked("Use the 6% 15 Jan 2028") and tab.is_disabled("Undo")
}

test "an empty line counts, and the first of two wrong cells is named" {
  tab = open_sheet(empty_sheet())
  paste_at(tab, :bonds, 1, "Maturity", "2027-07-15\t0\t98\n\n2029-08-31\tx\ty")
  expect news(tab, :bonds) == refusal(3, "x", "Coupon", coupon_reason)
}

test "a refused paste of payments names its wrong cell" {
  tab = open_sheet(desk_sheet())
  paste_at(tab, :payments, 4, "Payment", "Fee\t2030-01-15\t250k\nFine\t2031-02-15\t1,5")
  expect news(tab, :payments) == refusal(2, "1,5", "Amount", amount_reason)
}

test "one value that's pasted over a block is refused under the first column that won't take it" {
  tab = open_sheet(desk_sheet())
  tab.click(cell(:bonds, 3, "Price"))
  for key in ["shift+left", "shift+up"] { tab.press(key) }
  tab.paste(inside(:bonds, "table"), "0")
  expect news(tab, :bonds) == refusal(1, "0", "Price", price_reason)
  tab.paste(inside(:bonds, "table"), "x")
  expect news(tab, :bonds) == refusal(1, "x", "Coupon", coupon_reason)
}

test "a line break inside a spreadsheet's cell doesn't begin a line" {
  tab = open_sheet(desk_sheet())
  paste_at(tab, :payments, 4, "Payment", "\"Fee\nin two parts\"\t\t1\nFine\t\tx")
  expect news(tab, :payments) == refusal(2, "x", "Amount", amount_reason)
}

test "a text is cut short after 40 characters, and still fits a phone" {
  tab = open_sheet(desk_sheet())
  tab.resize(390, 800)
  forty = "Ŵ".repeat(40)
  paste_at(tab, :bonds, 1, "Price", "  {forty} ")
  expect news(tab, :bonds) == refusal(1, forty, "Price", price_reason)
  paste_at(tab, :bonds, 2, "Price", "{forty}é")
  expect news(tab, :bonds) == refusal(1, "{forty}…", "Price", price_reason)
  expect not tab.overflows_horizontally(css("html"))
}

test "a paste that's too wide for the grid says that it doesn't fit" {
  tab = open_sheet(desk_sheet())
  paste_at(tab, :payments, 1, "Amount", "x\t2\t3\t4\t5")
  expect news(tab, :payments) == "Nothing was pasted, since it doesn't fit here."
}

test "after a refusal the cursor is where it was, and the next entry clears the message" {
  tab = open_sheet(desk_sheet())
  paste_at(tab, :bonds, 2, "Coupon", "6\t101\n4\tx")
  tab.paste(inside(:bonds, "table"), "")
  expect news(tab, :bonds) == refusal(2, "x", "Price", price_reason)
  key_in(tab, "5\n")
  expect news(tab, :bonds) == "" and tab.texts(cell(:bonds, 2, "Coupon")) == ["5.000%"]
}

test "a pasted heading is refused with a date that would work" {
  tab = open_sheet(empty_sheet())
  paste_at(tab, :bonds, 1, "Maturity", "Maturity\tCoupon\tPrice\n2027-07-15\t0\t98")
  expect news(tab, :bonds) == refusal(1, "Maturity", "Maturity", date_reason)
}

test "a pasted payment on a day that doesn't exist is refused with a date that would work" {
  var sheet = desk_sheet()
  sheet.payments.truncate(2)
  tab = open_sheet(sheet)
  paste_at(tab, :payments, 3, "Payment", "Lease\t2030-01-15\t250k\nBuyback\t2031-02-30\t-1m")
  expect news(tab, :payments) == refusal(2, "2031-02-30", "Date", date_reason)
  expect desk.column(tab, :payments, "Payment") == ["Loan", "Buyback", "Add a payment"]
}

test "a typed date that can't be read stays open, and is told a date that would work" {
  tab = open_sheet(desk_sheet())
  paste_at(tab, :bonds, 1, "Price", "n/a")
  enter(tab, cell(:bonds, 1, "Maturity"), "2031-02-30")
  expect news(tab, :bonds) == "Maturity: {date_reason}"
  expect tab.value(inside(:bonds, "input[aria-label='Maturity']")) == "2031-02-30"
  tab.press("escape")
  expect news(tab, :bonds) == ""
}

test "a list of bonds with years of two digits is taken, however long they are" {
  tab = open_sheet(empty_sheet())
  paste_at(tab, :bonds, 1, "Maturity", "2/15/31\t4\t99\n2/15/46\t4\t93\n15-Feb-56\t4\t88")
  expect desk.column(tab, :bonds, "Maturity")
    == ["15 Feb 2031", "15 Feb 2046", "15 Feb 2056", "Add a bond"]
  enter(tab, cell(:bonds, 1, "Maturity"), "8/15/40")
  expect tab.texts(cell(:bonds, 1, "Maturity")) == ["15 Aug 2040"]
}

test "a payment that was made long ago isn't moved on a century and counted" {
  tab = open_sheet(desk_sheet())
  paste_at(tab, :payments, 4, "Payment", "Old\t1970-01-01\t5m")
  expect rows(tab, :payments)[3] == "Old 1 Jan 1970 5,000,000.00 Before settlement"
  expect tab.texts(css(".total")) == ["*−801,435.91"]
}

test "a date with no year is refused, so Feb-28 and a coupon aren't taken for days of this year" {
  tab = open_sheet(desk_sheet())
  before = rows(tab, :bonds)
  paste_at(tab, :bonds, 1, "Maturity", "Feb-28")
  expect news(tab, :bonds) == refusal(1, "Feb-28", "Maturity", date_reason)

  // This lands one column too far to the left.
  tab.press("left")
  tab.paste(inside(:bonds, "table"), "2031-02-15\t4.25\t99.52")
  expect news(tab, :bonds) == refusal(1, "4.25", "Maturity", date_reason)
  expect rows(tab, :bonds) == before
}

fn forms_of_march_7(year: Str) -> List<Text> {
  ["3/7/{year}", "03-07-{year}", "7-Mar-{year}", "7th March {year}", "Mar 7, {year}"]
}

test "every year is read in full, and by two digits from 50 years before settlement to 49 after" {
  set_time_limit(120s)
  (table, heading, settled) = each(
    (Table.bonds, "Maturity", 2027),
    (Table.payments, "Date", 2027),
    (Table.bonds, "Maturity", 1985),
    (Table.payments, "Date", 2140),
  )

  var pasted = List<Text>(), meant = List<Text>()
  for year in 1900..=2199 {
    var forms = forms_of_march_7("{year}")
    if settled - 50 <= year < settled + 50 { forms += forms_of_march_7((year % 100).zero_pad(2)) }

    pasted += forms
    meant += List.filled(forms.size, "{year}-03-07")
  }

  tab = open_sheet(Sheet { settlement: day("{settled}-01-15") })
  paste_at(tab, table, 1, heading, pasted.join("\n"))
  expect saved_dates(tab, table) == meant
}

test "a date is the same typed or pasted, in the reader's order, and is refused with no year" {
  set_time_limit(120s)
  (is_typed, (language, meant)) =
    (each(true, false), each(("en-US", "2046-07-03"), ("en-GB", "2046-03-07")))
  tab = open_sheet(empty_sheet(), language: language)

  for text in ["3/4", "4.25", "Feb-28", "28 Feb", "Feb 2031"] {
    put(tab, :bonds, "Maturity", text, is_typed)
    expect news(tab, :bonds).ends_with(date_reason) and tab.is_disabled("Undo")
    tab.press("escape")
  }

  put(tab, :bonds, "Maturity", "7/3/46", is_typed)
  expect saved_dates(tab, :bonds) == [meant]
}

test "an open entry shows what's typed or pasted into it, and keeps that through a double click" {
  tab = open_sheet(desk_sheet())
  editor = inside(:bonds, "input[aria-label='Maturity']")
  tab.click(cell(:bonds, 5, "Maturity"))
  key_in(tab, "2/15/")
  tab.paste(editor, "46")
  tab.double_click(editor)
  expect tab.value(editor) == "2/15/46"
  tab.click(cell(:bonds, 1, "Price"))
  expect tab.texts(cell(:bonds, 5, "Maturity")) == ["15 Feb 2046"]
}

test "a paste goes to the grid that has the focus, and to no other" {
  tab = open_sheet(desk_sheet())
  tab.click(cell(:bonds, 5, "Maturity"))
  paste_at(tab, :payments, 3, "Date", "2/15/46")
  expect tab.texts(cell(:payments, 3, "Date")) == ["15 Feb 2046"]
  expect tab.texts(cell(:bonds, 5, "Maturity")) == ["15 Feb 2037"]
}

test "one date that's pasted over a block has its year in every row" {
  tab = open_sheet(desk_sheet())
  tab.click(cell(:bonds, 4, "Maturity"))
  for key in ["shift+left", "shift+down"] { tab.press(key) }
  tab.paste(inside(:bonds, "table"), "2/15/46")
  expect desk.column(tab, :bonds, "Maturity")[3..5] == ["15 Feb 2046", "15 Feb 2046"]
}

// The texts that a column takes, and those that it refuses. One that isn't typed in refuses none.
data Texts { label: Text, good: List<Text> = ["n/a"], bad: List<Text> = [], reason: Text = "" }

fn date_texts(label: Str) -> Texts {
  Texts {
    label,
    good: ["2030-01-15", "15 Jan 2031", "2/15/56"],
    bad: ["2031-02-30", "soon", "1850-01-15"],
    reason: date_reason,
  }
}

fn columns_of(table: Table) -> List<Texts> {
  if table is :payments {
    return [
      Texts { label: "Payment" },
      date_texts("Date"),
      Texts { label: "Amount", good: ["250k", "(4,000)"], bad: ["1,5"], reason: amount_reason },
      Texts { label: "Worth today" },
      Texts { label: "Driven by" },
    ]
  }

  if table is :holdings {
    return [
      date_texts("Maturity"),
      Texts { label: "Coupon", good: ["4 1/4", "0"], bad: ["x", "425"], reason: coupon_reason },
      Texts { label: "Face value", good: ["1m", "(4,000)"], bad: ["lots"], reason: amount_reason },
      Texts { label: "Worth today" },
      Texts { label: "Note" },
    ]
  }

  [
    Texts { label: "Use" },
    date_texts("Maturity"),
    Texts { label: "Coupon", good: ["4 1/4", "0"], bad: ["x", "425"], reason: coupon_reason },
    Texts { label: "Price", good: ["99-16+", "\u{a0}98"], bad: ["n/a", "0"], reason: price_reason },
    Texts { label: "Discount" },
  ]
}

type Filling = good | empty | bad
data DrawnCell { filling: Filling, choice: Int where 0 <= it <= 2 }
type DrawnLine = List<DrawnCell> where it.size <= 3

// It lands on a row that's filled in or on the blank one, and may run past the end.
data DrawnPaste {
  grid: Int where 0 <= it <= 2,
  row: Int where 1 <= it <= 4,
  column: Int where 1 <= it <= 3,
  lines: List<DrawnLine> where 1 <= it.size <= 5,
  has_carriage_returns: Bool,
}

type DrawnPastes = List<DrawnPaste> where 3 <= it.size <= 4

// Returns the text to paste, and the refusal that each of its bad cells would get.
fn DrawnPaste.written(self, columns: [Texts]) -> (Text, List<Text>) {
  var pasted = "", refusals = List<Text>()
  for index, line in @lines {
    var texts = List<Text>()
    for offset, drawn in line {
      under = columns[@column - 1 + offset]
      is_bad = drawn.filling is :bad and not under.bad.is_empty()
      choices = if is_bad { under.bad } else { under.good }
      text = if drawn.filling is :empty { "" } else { choices[drawn.choice % choices.size] }
      if is_bad {
        refusals.push(refusal(index + 1, text, under.label, under.reason))
      }

      texts.push(text)
    }

    pasted.add(texts.join("\t") + if @has_carriage_returns { "\r\n" } else { "\n" })
  }

  (pasted, refusals)
}

test "a paste is taken, or else names its first bad cell and changes nothing" (
  pastes: DrawnPastes,
) {
  set_time_limit(120s)
  tab = open_sheet(three_of_each())
  saved = tab.stored(:local, "worksheet")

  for paste in pastes {
    table = [Table.bonds, Table.payments, Table.holdings][paste.grid]
    (pasted, refusals) = paste.written(columns_of(table))

    // A click in the first column would untick a bond.
    tab.click(cell(table, paste.row, table.headings()[paste.column]))
    tab.press("left")
    tab.paste(inside(table, "table"), pasted)

    if refusals.first() is some(first) {
      expect news(tab, table) == first
      expect tab.stored(:local, "worksheet") == saved and tab.is_disabled("Undo")
    } else {
      expect news(tab, table).starts_with("Changed")
      if tab.is_enabled("Undo") { tab.click("Undo") }
    }
  }
}

test "whatever a column refuses, typed or pasted, its reason gives a form that it takes" {
  set_time_limit(120s)
  (table, is_typed) = (each(Table.bonds, Table.payments, Table.holdings), each(true, false))
  tab = open_sheet(desk_sheet())

  for under in columns_of(table) {
    for bad in under.bad {
      put(tab, table, under.label, bad, is_typed)
      said = news(tab, table)
      expect said.contains("{under.label}: ") and said.contains(", such as ")
      tab.press("escape")

      for form in (said.cut_text(", such as ").1 else "").split_text(" or ") {
        put(tab, table, under.label, form, is_typed)
        expect tab.is_enabled("Undo")
        tab.click("Undo")
      }
    }
  }
}

test "a spreadsheet's long decimals are rounded, typed or pasted, and then judged by their range" {
  set_time_limit(120s)
  is_typed = each(true, false)
  tab = open_sheet(desk_sheet())

  for text in ["0.000000004", "999.999999996"] {
    put(tab, :bonds, "Price", text, is_typed)
    expect news(tab, :bonds).ends_with(price_reason) and tab.is_disabled("Undo")
    tab.press("escape")
  }

  for (text, kept) in [("101.84999999999999", "101.85"), ("99.123456785", "99.12345679")] {
    put(tab, :bonds, "Price", text, is_typed)
    expect saved_sheet(tab).bonds[0].price?.text() == kept
  }

  put(tab, :bonds, "Coupon", "4.123456789", is_typed)
  expect saved_sheet(tab).bonds[0].coupon?.text() == "4.12345679"

  for (text, shown) in [
    ("333333.333333333", "333,333.33"), ("-1,234.565", "−1,234.57"),
    ("1.234567891m", "1,234,567.89"),
  ] {
    put(tab, :payments, "Amount", text, is_typed)
    expect tab.texts(cell(:payments, 1, "Amount")) == [shown]
  }

  put(tab, :payments, "Amount", "0,250m", is_typed)
  expect news(tab, :payments).ends_with(amount_reason)
}

fn is_selected(tab: BrowserTab, target: Str) -> Bool {
  tab.attribute(target, "aria-selected") == "true"
}

test "Down keeps an amount and moves to the next, and each is a step of Undo" {
  tab = open_sheet(sheet_in_lots())
  tab.click(cell(:payments, 1, "Amount"))
  key_in(tab, "500")
  tab.press("down")
  key_in(tab, "250\n")
  expect desk.column(tab, :payments, "Amount") == ["500.00", "250.00", ""]
  tab.click("Undo")
  expect desk.column(tab, :payments, "Amount") == ["500.00", "500,000.00", ""]
  tab.click("Undo")
  expect tab.is_disabled("Undo")
}

test "Up keeps a price and moves to the one above, or stays on the top row" {
  tab = open_sheet(sheet_in_lots())
  tab.click(cell(:bonds, 2, "Price"))
  for price in ["101.9", "98.1"] {
    key_in(tab, price)
    tab.press("up")
  }

  expect desk.column(tab, :bonds, "Price")[..2] == ["98.1000", "101.9000"]
  expect is_selected(tab, cell(:bonds, 1, "Price"))
}

test "an entry that's refused stays open with its reason after Down or Up" {
  tab = open_sheet(sheet_in_lots())
  tab.click(cell(:payments, 1, "Amount"))
  key_in(tab, "2,00")
  tab.press(each("down", "up"))
  expect news(tab, :payments) == "Amount: {amount_reason}" and tab.is_disabled("Undo")
  key_in(tab, "0\n")
  expect desk.column(tab, :payments, "Amount") == ["2,000.00", "500,000.00", ""]
}

// Three rows in each grid, and then its blank one.
fn three_of_each() -> Sheet {
  var sheet = desk_sheet()
  sheet.bonds.truncate(3)
  sheet.holdings = List.filled(3, holding_row("2028-08-31", "5", "2m"))
  sheet
}

// A grid, one of its columns, and how that shows a 7.
const sevens: List<(Table, Text, Text)> = [
  (:bonds, "Coupon", "7.000%"),
  (:bonds, "Price", "7.0000"),
  (:payments, "Payment", "7"),
  (:payments, "Amount", "7.00"),
  (:holdings, "Face value", "7.00"),
]

test "in any grid and row, Down and Up keep an entry and move one row in its column" {
  set_time_limit(120s)
  (table, heading, seven) = sevens[each(0..5)]
  tab = open_sheet(three_of_each())
  before = desk.column(tab, table, heading)

  for row in [1, 3, 4] {
    for (key, step) in [("down", 1), ("up", -1), ("shift+down", 1)] {
      tab.click(cell(table, row, heading))
      tab.press("7")
      tab.press(key)
      expect desk.column(tab, table, heading)[..row] == before[..row - 1] + [seven]
      expect tab.count(inside(table, "td[aria-selected=true]")) == 1
      expect is_selected(tab, cell(table, max(1, row + step), heading))
      tab.press("ctrl+z")
      expect tab.is_disabled("Undo")
    }
  }
}

test "Down from the blank row stays there if nothing was entered" {
  tab = open_sheet(three_of_each())
  tab.click(cell(:payments, 4, "Amount"))
  for key in ["enter", "down"] { tab.press(key) }
  expect is_selected(tab, cell(:payments, 4, "Amount")) and tab.is_disabled("Undo")
}

fn retype_by_touch(tab: BrowserTab, target: Str, text: Str) {
  tab.tap(target)
  tab.press("ctrl+a")
  key_in(tab, text)
}

test "prices that are retyped down the column by touch are all kept" {
  tab = open_sheet(sheet_in_lots(), has_touch: true)
  tab.resize(1024, 768)
  for i, price in ["98.1", "101.9", "99.6\n"] {
    retype_by_touch(tab, cell(:bonds, i + 1, "Price"), price)
  }

  expect desk.column(tab, :bonds, "Price") == ["98.1000", "101.9000", "99.6000", ""]

  retype_by_touch(tab, cell(:bonds, 1, "Price"), "98.2")
  tab.tap("Hedge with the 4% 31 Aug 2029")
  expect tab.texts(cell(:bonds, 1, "Price")) == ["98.2000"]
  expect tab.is_checked("Hedge with the 4% 31 Aug 2029")
}

test "a refused entry that Undo takes away is said not to have been kept" {
  tab = open_sheet(sheet_in_lots())
  enter(tab, cell(:bonds, 1, "Price"), "98.1")
  enter(tab, cell(:bonds, 1, "Coupon"), "x")
  tab.click("Undo")
  expect news(tab, :bonds) == "“x” wasn't kept."
}

test "wherever she clicks or taps next, an entry is kept, or the page says that it wasn't" {
  set_time_limit(120s)
  (table, heading, good, shown, worked_out, other) = each(
    (Table.bonds, "Price", "97", "97.0000", "Discount", "Coupon"),
    (Table.payments, "Date", "3/7/31", "7 Mar 2031", "Driven by", "Amount"),
    (Table.holdings, "Face value", "7", "7.00", "Note", "Face value"),
  )

  is_by_touch = each(true, false)
  tab = open_sheet(three_of_each(), has_touch: is_by_touch)
  entry = cell(table, 2, heading)
  remove = cell(table, 3, "Remove", part: ".remove")

  for next in [cell(table, 1, heading), cell(table, 2, worked_out), cell(table, 4, other), remove] {
    for typed in [good, "soon"] {
      before = tab.texts(entry)
      if is_by_touch {
        retype_by_touch(tab, entry, typed)
        tab.tap(next)
      } else {
        tab.click(entry)
        key_in(tab, typed)
        tab.click(next)
      }

      expect (tab.texts(entry), news(tab, table))
        == if typed == good { ([shown], "") } else { (before, "“soon” wasn't kept.") }
      tab.press("escape")
      while tab.is_enabled("Undo") { tab.press("ctrl+z") }
    }
  }
}

test "a finger that scrolls a grid leaves its entry open" {
  tab = open_sheet(three_of_each(), has_touch: true)
  retype_by_touch(tab, cell(:bonds, 1, "Price"), "97")
  tab.finger_down(cell(:bonds, 3, "Price"), 20.0, 20.0)
  tab.finger_move(cell(:bonds, 3, "Price"), 20.0, -40.0)
  tab.finger_up()
  key_in(tab, ".5\n")
  expect desk.column(tab, :bonds, "Price")[..3] == ["97.5000", "101.8500", "99.5156"]
}

test "an entry that's begun before the button is up outlasts the mouse moving on" {
  tab = open_sheet(three_of_each())
  tab.point_at(cell(:bonds, 1, "Price"), 20.0, 16.0)
  tab.pointer_down()
  key_in(tab, "9")
  tab.point_at(cell(:bonds, 3, "Price"), 20.0, 16.0)
  tab.pointer_up()
  key_in(tab, "7\n")
  expect desk.column(tab, :bonds, "Price")[..3] == ["97.0000", "101.8500", "99.5156"]
}
