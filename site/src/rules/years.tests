import ./samples { day }

fn written(text: Str, is_year_first: Bool) -> Text {
  with_full_year(text, day("2027-01-15"), is_year_first) else "no year"
}

test written {
  "2/15/46", false      => "2/15/2046"
  "2/15/76", false      => "2/15/2076"
  "2/15/77", false      => "2/15/1977"
  "15 Feb '56", false   => "15 Feb  2056"
  "２/１５/５６", false => "2/15/2056"
  "1970-01-01", false   => "1970-01-01"
  "46-02-15", true      => "2046-02-15"
  "15-Feb-28", true     => "15-Feb-2028"
  "Feb-28", false       => "Feb-2028"
  "3/4", false          => "no year"
  "2/15/3", false       => "no year"
  "", false             => ""
}

test "near the ends of the calendar, two digits give a year that's in it" {
  expect with_full_year("2/15/99", day("1900-01-15"), false) == "2/15/1999"
  expect with_full_year("2/15/00", day("2199-01-15"), false) == "2/15/2100"
}

fn meant(text: Str, puts_year_first: Bool) -> Text {
  dates = meanings(text, day("2027-01-15"), puts_year_first) else return "no doubt"
  dates.map(date => "{date}").join(" or ")
}

test meant {
  "3/7/31", false    => "2031-03-07 or 2031-07-03"
  "7/7/2031", false  => "2031-07-07"
  "29/2/2031", false => ""
  "3 2031 7", false  => ""
  "2031-07-03", true => "no doubt"
  "3 Jul 31", true   => "no doubt"
  "29-08-31", false  => "2031-08-29"
  "29-08-31", true   => "2031-08-29 or 2029-08-31"
  "31-08-31", true   => "2031-08-31"
  "15/2/31", true    => "2031-02-15"
  "29-08-2031", true => "2031-08-29"
  "46-02-15", true   => ""
}
