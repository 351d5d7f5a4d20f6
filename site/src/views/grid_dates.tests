import test_tabs
import ../desk {
  Table, cell, date_reason, empty_sheet, inside, news, open_sheet, paste_at, put, refusal,
  saved_dates,
}
import ../rules/samples { day }

with test_tabs

const two_dates = "could be more than one date, so put the year first, such as 2031-02-15"

test "in German, a date is taken if it can mean only one day, and refused if it can mean two" {
  set_time_limit(120s)
  (table, heading) = each((Table.bonds, "Maturity"), (Table.payments, "Date"))
  is_typed = each(true, false)
  tab = open_sheet(empty_sheet(), language: "de")

  for text in ["3/7/31", "3/7/2031", "03-07-2031"] {
    put(tab, table, heading, text, is_typed)
    expect news(tab, table).ends_with(two_dates) and tab.is_disabled("Undo")
    tab.press("escape")
  }

  for (text, meant) in [
    ("15/2/2031", "2031-02-15"), ("7/7/2031", "2031-07-07"), ("2/15/2031", "2031-02-15"),
    ("2031-07-03", "2031-07-03"), ("15.02.2031", "2031-02-15"),
  ] {
    put(tab, table, heading, text, is_typed)
    expect saved_dates(tab, table) == [meant]
  }
}

test "an English browser reads 3/7/31 in its own order" {
  (language, meant) = each(("en-US", "2031-03-07"), ("en-GB", "2031-07-03"))
  tab = open_sheet(empty_sheet(), language: language)
  paste_at(tab, :bonds, 1, "Maturity", "3/7/31")
  expect saved_dates(tab, :bonds) == [meant]
}

test "a date with two meanings is told so, and one with none isn't" {
  tab = open_sheet(empty_sheet(), language: each("en-US", "fr"))
  paste_at(tab, :bonds, 1, "Maturity", "2031-02-15\n02.03.2031")
  expect news(tab, :bonds) == refusal(2, "02.03.2031", "Maturity", two_dates)
  paste_at(tab, :bonds, 1, "Maturity", "2031-02-30")
  expect news(tab, :bonds) == refusal(1, "2031-02-30", "Maturity", date_reason)

  put(tab, :bonds, "Maturity", "02.03.2031", true)
  expect news(tab, :bonds) == "Maturity: {two_dates}" and tab.is_disabled("Undo")
}

// Ways to write two numbers and then the year 2032, which has a 29 February.
fn forms(first: Int, second: Int) -> List<Text> {
  (one, other) = (first.zero_pad(2), second.zero_pad(2))
  [
    "{first}/{second}/2032", "{one}-{other}-2032", "{one}.{other}.2032", "{first}. {second}. 2032",
    "{first} {second} 2032", "{first}/{second}/32", "{one}.{other}.32",
  ]
}

test "in a browser that isn't English, each day is taken in any order that can't be mistaken" {
  set_time_limit(120s)
  var pasted = List<Text>(), meant = List<Text>()
  for date in day("2032-01-01").through(day("2032-12-31")) {
    if date.day <= 12 and date.day != date.month { continue }
    both_ways = forms(date.day, date.month) + forms(date.month, date.day)
    pasted += both_ways
    meant += List.filled(both_ways.size, "{date}")
  }

  tab = open_sheet(empty_sheet(), language: each("de-CH", "ja"))
  paste_at(tab, :payments, 1, "Date", pasted.join("\n"))
  expect saved_dates(tab, :payments) == meant
}

test "in a browser that isn't English, no date that can be read both ways is taken" {
  set_time_limit(120s)
  tab = open_sheet(empty_sheet(), language: "fr")
  tab.click(cell(:bonds, 1, "Maturity"))

  for first in 1..=12 {
    for second in 1..=12 {
      if first == second { continue }
      choices = forms(first, second) + ["{first}th {second} 2032", "({first}–{second}–'32)"]
      text = choices[(first + second) % choices.size]
      tab.paste(inside(:bonds, "table"), text)
      expect news(tab, :bonds) == refusal(1, text, "Maturity", two_dates)
    }
  }
}

test "a reader who writes the year first doesn't have it taken for the day" {
  (language, is_year_first) = each(("ja", true), ("sv", true), ("de", false))
  tab = open_sheet(empty_sheet(), language: language)
  paste_at(tab, :bonds, 1, "Maturity", "29-08-31")
  if is_year_first {
    expect news(tab, :bonds) == refusal(1, "29-08-31", "Maturity", two_dates)
  } else {
    expect saved_dates(tab, :bonds) == ["2031-08-29"]
  }
}

test "in German, a date that the grid shows can be opened and have just its year changed" {
  tab = open_sheet(empty_sheet(), language: "de")
  paste_at(tab, :bonds, 1, "Maturity", "3 Jul 2031")
  tab.press("enter")
  editor = inside(:bonds, "input[aria-label='Maturity']")
  tab.type(editor, tab.value(editor).replace("2031", "2032"))
  tab.press("enter")
  expect saved_dates(tab, :bonds) == ["2032-07-03"]
}

test "in German, three numbers aren't a date unless they're written as one" {
  tab = open_sheet(empty_sheet(), language: "de")
  for text in ["15:10:30", "15 Feb 10:30", "30/2/2031", "3 2031 7", "15/2/1850", "15.2."] {
    paste_at(tab, :bonds, 1, "Maturity", text)
    expect news(tab, :bonds) == refusal(1, text, "Maturity", date_reason)
  }
}
