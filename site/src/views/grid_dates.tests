import test_tabs { css }
import ../desk {
  Table, cell, column, date_reason, desk_sheet, empty_sheet, enter, inside, key_in, news,
  open_sheet, paste_at, put, refusal, rows, saved_dates,
}
import ../rules/samples { day }
import ../rules/sheet { Sheet }

with test_tabs

test "a pasted heading is refused with a date that would work" {
  tab = open_sheet(empty_sheet())
  paste_at(tab, :bonds, 1, "Maturity", "Maturity\tCoupon\tPrice\n2027-07-15\t0\t98")
  expect news(tab, :bonds) == refusal(1, "Maturity", "Maturity", date_reason)
}

test "a pasted payment on a day that doesn't exist is refused with a date that would work" {
  var sheet = desk_sheet()
  sheet.payments.truncate(2)
  tab = open_sheet(sheet)
  paste_at(tab, :payments, 3, "Payment", "Lease\t2030-01-15\t250k\nBuyback\t2031-02-30\t-1m")
  expect news(tab, :payments) == refusal(2, "2031-02-30", "Date", date_reason)
  expect column(tab, :payments, "Payment") == ["Loan", "Buyback", "Add a payment"]
}

test "a typed date that can't be read stays open, and is told a date that would work" {
  tab = open_sheet(desk_sheet())
  paste_at(tab, :bonds, 1, "Price", "n/a")
  enter(tab, cell(:bonds, 1, "Maturity"), "2031-02-30")
  expect news(tab, :bonds) == "Maturity: {date_reason}"
  expect tab.value(inside(:bonds, "input[aria-label='Maturity']")) == "2031-02-30"
  tab.press("escape")
  expect news(tab, :bonds) == ""
}

test "a list of bonds with years of two digits is taken, however long they are" {
  tab = open_sheet(empty_sheet())
  paste_at(tab, :bonds, 1, "Maturity", "2/15/31\t4\t99\n2/15/46\t4\t93\n15-Feb-56\t4\t88")
  expect column(tab, :bonds, "Maturity")
    == ["15 Feb 2031", "15 Feb 2046", "15 Feb 2056", "Add a bond"]
  enter(tab, cell(:bonds, 1, "Maturity"), "8/15/40")
  expect tab.texts(cell(:bonds, 1, "Maturity")) == ["15 Aug 2040"]
}

test "a payment that was made long ago isn't moved on a century and counted" {
  tab = open_sheet(desk_sheet())
  paste_at(tab, :payments, 4, "Payment", "Old\t1970-01-01\t5m")
  expect rows(tab, :payments)[3] == "Old 1 Jan 1970 5,000,000.00 Before settlement"
  expect tab.texts(css(".total")) == ["*−801,435.91"]
}

test "a date with no year is refused, so Feb-28 and a coupon aren't taken for days of this year" {
  tab = open_sheet(desk_sheet())
  before = rows(tab, :bonds)
  paste_at(tab, :bonds, 1, "Maturity", "Feb-28")
  expect news(tab, :bonds) == refusal(1, "Feb-28", "Maturity", date_reason)

  // This lands one column too far to the left.
  tab.press("left")
  tab.paste(inside(:bonds, "table"), "2031-02-15\t4.25\t99.52")
  expect news(tab, :bonds) == refusal(1, "4.25", "Maturity", date_reason)
  expect rows(tab, :bonds) == before
}

fn forms_of_march_7(year: Str) -> List<Text> {
  ["3/7/{year}", "03-07-{year}", "7-Mar-{year}", "7th March {year}", "Mar 7, {year}"]
}

test "every year is read in full, and by two digits from 50 years before settlement to 49 after" {
  set_time_limit(120s)
  (table, heading, settled) = each(
    (Table.bonds, "Maturity", 2027),
    (Table.payments, "Date", 2027),
    (Table.bonds, "Maturity", 1985),
    (Table.payments, "Date", 2140),
  )

  var pasted = List<Text>(), meant = List<Text>()
  for year in 1900..=2199 {
    var forms = forms_of_march_7("{year}")
    if settled - 50 <= year < settled + 50 { forms += forms_of_march_7((year % 100).zero_pad(2)) }

    pasted += forms
    meant += List.filled(forms.size, "{year}-03-07")
  }

  tab = open_sheet(Sheet { settlement: day("{settled}-01-15") })
  paste_at(tab, table, 1, heading, pasted.join("\n"))
  expect saved_dates(tab, table) == meant
}

test "a date is the same typed or pasted, in the reader's order, and is refused with no year" {
  set_time_limit(120s)
  (is_typed, (language, meant)) =
    (each(true, false), each(("en-US", "2046-07-03"), ("en-GB", "2046-03-07")))
  tab = open_sheet(empty_sheet(), language: language)

  for text in ["3/4", "4.25", "Feb-28", "28 Feb", "Feb 2031"] {
    put(tab, :bonds, "Maturity", text, is_typed)
    expect news(tab, :bonds).ends_with(date_reason) and tab.is_disabled("Undo")
    tab.press("escape")
  }

  put(tab, :bonds, "Maturity", "7/3/46", is_typed)
  expect saved_dates(tab, :bonds) == [meant]
}

test "an open entry shows what's typed or pasted into it, and keeps that through a double click" {
  tab = open_sheet(desk_sheet())
  editor = inside(:bonds, "input[aria-label='Maturity']")
  tab.click(cell(:bonds, 5, "Maturity"))
  key_in(tab, "2/15/")
  tab.paste(editor, "46")
  tab.double_click(editor)
  expect tab.value(editor) == "2/15/46"
  tab.click(cell(:bonds, 1, "Price"))
  expect tab.texts(cell(:bonds, 5, "Maturity")) == ["15 Feb 2046"]
}

test "one date that's pasted over a block has its year in every row" {
  tab = open_sheet(desk_sheet())
  tab.click(cell(:bonds, 4, "Maturity"))
  for key in ["shift+left", "shift+down"] { tab.press(key) }
  tab.paste(inside(:bonds, "table"), "2/15/46")
  expect column(tab, :bonds, "Maturity")[3..5] == ["15 Feb 2046", "15 Feb 2046"]
}

const two_dates = "could be more than one date, so put the year first, such as 2031-02-15"

test "in German, a date is taken if it can mean only one day, and refused if it can mean two" {
  set_time_limit(120s)
  (table, heading) = each((Table.bonds, "Maturity"), (Table.payments, "Date"))
  is_typed = each(true, false)
  tab = open_sheet(empty_sheet(), language: "de")

  for text in ["3/7/31", "3/7/2031", "03-07-2031"] {
    put(tab, table, heading, text, is_typed)
    expect news(tab, table).ends_with(two_dates) and tab.is_disabled("Undo")
    tab.press("escape")
  }

  for (text, meant) in [
    ("15/2/2031", "2031-02-15"), ("7/7/2031", "2031-07-07"), ("2/15/2031", "2031-02-15"),
    ("2031-07-03", "2031-07-03"), ("15.02.2031", "2031-02-15"),
  ] {
    put(tab, table, heading, text, is_typed)
    expect saved_dates(tab, table) == [meant]
  }
}

test "an English browser reads 3/7/31 in its own order" {
  (language, meant) = each(("en-US", "2031-03-07"), ("en-GB", "2031-07-03"))
  tab = open_sheet(empty_sheet(), language: language)
  paste_at(tab, :bonds, 1, "Maturity", "3/7/31")
  expect saved_dates(tab, :bonds) == [meant]
}

test "a date with two meanings is told so, and one with none isn't" {
  tab = open_sheet(empty_sheet(), language: each("en-US", "fr"))
  paste_at(tab, :bonds, 1, "Maturity", "2031-02-15\n02.03.2031")
  expect news(tab, :bonds) == refusal(2, "02.03.2031", "Maturity", two_dates)
  paste_at(tab, :bonds, 1, "Maturity", "2031-02-30")
  expect news(tab, :bonds) == refusal(1, "2031-02-30", "Maturity", date_reason)

  put(tab, :bonds, "Maturity", "02.03.2031", true)
  expect news(tab, :bonds) == "Maturity: {two_dates}" and tab.is_disabled("Undo")
}

// Ways to write two numbers and then the year 2032, which has a 29 February.
fn forms(first: Int, second: Int) -> List<Text> {
  (one, other) = (first.zero_pad(2), second.zero_pad(2))
  [
    "{first}/{second}/2032", "{one}-{other}-2032", "{one}.{other}.2032", "{first}. {second}. 2032",
    "{first} {second} 2032", "{first}/{second}/32", "{one}.{other}.32",
  ]
}

test "in a browser that isn't English, each day is taken in any order that can't be mistaken" {
  set_time_limit(120s)
  var pasted = List<Text>(), meant = List<Text>()
  for date in day("2032-01-01").through(day("2032-12-31")) {
    if date.day <= 12 and date.day != date.month { continue }
    both_ways = forms(date.day, date.month) + forms(date.month, date.day)
    pasted += both_ways
    meant += List.filled(both_ways.size, "{date}")
  }

  tab = open_sheet(empty_sheet(), language: each("de-CH", "ja"))
  paste_at(tab, :payments, 1, "Date", pasted.join("\n"))
  expect saved_dates(tab, :payments) == meant
}

test "in a browser that isn't English, no date that can be read both ways is taken" {
  set_time_limit(120s)
  tab = open_sheet(empty_sheet(), language: "fr")
  tab.click(cell(:bonds, 1, "Maturity"))

  for first in 1..=12 {
    for second in 1..=12 {
      if first == second { continue }
      choices = forms(first, second) + ["{first}th {second} 2032", "({first}–{second}–'32)"]
      text = choices[(first + second) % choices.size]
      tab.paste(inside(:bonds, "table"), text)
      expect news(tab, :bonds) == refusal(1, text, "Maturity", two_dates)
    }
  }
}

test "a reader who writes the year first doesn't have it taken for the day" {
  (language, is_year_first) = each(("ja", true), ("sv", true), ("de", false))
  tab = open_sheet(empty_sheet(), language: language)
  paste_at(tab, :bonds, 1, "Maturity", "29-08-31")
  if is_year_first {
    expect news(tab, :bonds) == refusal(1, "29-08-31", "Maturity", two_dates)
  } else {
    expect saved_dates(tab, :bonds) == ["2031-08-29"]
  }
}

test "in German, a date that the grid shows can be opened and have just its year changed" {
  tab = open_sheet(empty_sheet(), language: "de")
  paste_at(tab, :bonds, 1, "Maturity", "3 Jul 2031")
  tab.press("enter")
  editor = inside(:bonds, "input[aria-label='Maturity']")
  tab.type(editor, tab.value(editor).replace("2031", "2032"))
  tab.press("enter")
  expect saved_dates(tab, :bonds) == ["2032-07-03"]
}

test "in German, three numbers aren't a date unless they're written as one" {
  tab = open_sheet(empty_sheet(), language: "de")
  for text in ["15:10:30", "15 Feb 10:30", "30/2/2031", "3 2031 7", "15/2/1850", "15.2."] {
    paste_at(tab, :bonds, 1, "Maturity", text)
    expect news(tab, :bonds) == refusal(1, text, "Maturity", date_reason)
  }
}
