import test_tabs
import ../desk {
  bonds, empty_sheet, expected, news, open_sheet, paste_at, put, refusal, saved_dates,
}

with test_tabs

const two_dates = "could be more than one date, so put the year first, such as 2031-02-15"
const no_day = "must be a date from 1900 to 2199, such as 2031-02-15"

test "in German, a date is taken if it can mean only one day, and refused if it can mean two" {
  set_time_limit(120s)
  (table, is_typed) = (each(bonds, expected), each(true, false))
  tab = open_sheet(empty_sheet(), language: "de")

  for text in ["3/7/31", "3/7/2031", "03-07-2031"] {
    put(tab, table, 2, text, is_typed)
    expect news(tab, table).ends_with(two_dates) and tab.is_disabled("Undo")
    tab.press("escape")
  }

  for (text, meant) in [
    ("15/2/2031", "2031-02-15"), ("7/7/2031", "2031-07-07"), ("2/15/2031", "2031-02-15"),
    ("2031-07-03", "2031-07-03"), ("15.02.2031", "2031-02-15"),
  ] {
    put(tab, table, 2, text, is_typed)
    expect saved_dates(tab, table) == [meant]
  }
}

test "an English browser reads 3/7/31 in its own order" {
  (language, meant) = each(("en-US", "2031-03-07"), ("en-GB", "2031-07-03"))
  tab = open_sheet(empty_sheet(), language: language)
  paste_at(tab, bonds, 1, 2, "3/7/31")
  expect saved_dates(tab, bonds) == [meant]
}

test "a date with two meanings is told so, and one with none isn't" {
  tab = open_sheet(empty_sheet(), language: each("en-US", "fr"))
  paste_at(tab, bonds, 1, 2, "2031-02-15\n02.03.2031")
  expect news(tab, bonds) == refusal(2, "02.03.2031", "Maturity", two_dates)
  paste_at(tab, bonds, 1, 2, "2031-02-30")
  expect news(tab, bonds) == refusal(1, "2031-02-30", "Maturity", no_day)

  put(tab, bonds, 2, "02.03.2031", true)
  expect news(tab, bonds) == "Maturity: {two_dates}" and tab.is_disabled("Undo")
}
