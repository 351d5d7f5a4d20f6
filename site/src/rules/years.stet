// Writes a typed date's year in full, and finds the days that its figures can mean, so that nothing
// that reads the date has to guess at it.
import time { Date }
import unicode
import ./schedule { Day }

// The year that ends in those two digits, from fifty years before settlement to 49 after. Near
// either end of the calendar, it's in the calendar's first or last century.
fn year_ending_in(digits: Int, settlement: Day) -> Int {
  require 0 <= digits <= 99

  claim result % 100 == digits and 1900 <= result <= 2199
  claim if 1950 <= settlement.year <= 2150 { -50 <= result - settlement.year < 50 }

  earliest = (settlement.year - 50).clamp(1900, 2100)
  earliest + (digits - earliest).floor_mod(100)
}

// The year is the last number, or the first of a date that's all numbers if `is_year_first`. It's
// none if that isn't of two digits, and no number is longer. So "Feb-28" becomes "Feb-2028", which
// has no day, and "3/4" has no year.
pub fn with_full_year(text: Str, settlement: Day, is_year_first: Bool) -> Text? {
  parts = split_at_numbers(text.replace("'", " ").replace("’", " "))
  if parts.size == 1 or parts.any(part => part.is_number and part.text.size > 2) { return text }

  is_first = is_year_first and not text.chars.any(c => unicode.is_letter(c))
  at = try if is_first {
    parts.find_where(part => part.is_number)
  } else {
    parts.find_last_where(part => part.is_number)
  }

  if parts[at].text.size != 2 { return none }
  var texts = parts.map(part => part.text)
  texts[at] = "{year_ending_in(try parts[at].text.parse_digits(10), settlement)}"
  texts.join("")
}

// The dates that two numbers can name in a year, whichever of them is the month.
fn dates_named(one: Int, other: Int, year: Int) -> List<Date> {
  claim every date: Date {
    result.has(date)
      == (date.year == year and [(one, other), (other, one)].has((date.month, date.day)))
  }

  claim result.size <= 2 and (result.size < 2 or result[0] != result[1])

  var dates = List<Date>()
  if Date.of(year, one, other) is some(date) { dates.push(date) }
  if one != other and Date.of(year, other, one) is some(date) { dates.push(date) }
  dates
}

// The dates that a text of three numbers with its year last can mean, if it isn't known which is
// the month. It's none if the text leaves no doubt of that, as 3 Jul 2031 and 2031-07-03 don't. If
// the reader's language puts the year first, 29-08-31 can also be in 2029.
pub fn meanings(text: Str, settlement: Day, puts_year_first: Bool) -> List<Date>? {
  [one, other, year] =
    numbers_in(with_full_year(text, settlement, false) else text) else return none
  if one > 999 { return none }

  var dates = dates_named(one, other, year)
  if puts_year_first
      and not dates.is_empty()
      and numbers_in(with_full_year(text, settlement, true) else "") is [early_year, month, day]
      and Date.of(early_year, month, day) is some(date)
      and not dates.has(date) {
    dates.push(date)
  }

  dates
}

fn numbers_in(text: Str) -> List<Int> {
  split_at_numbers(text).filter_map(part => part.text.parse_digits(10))
}

// Puts `numbers` in place of the text's own, and keeps all that's between them.
pub fn with_numbers(text: Str, numbers: [Int]) -> Text {
  var parts = split_at_numbers(text)
  for index, number in numbers { parts[2 * index + 1].text = "{number}" }
  parts.map(part => part.text).join("")
}

// A number's digits are ASCII here, whatever script they were typed in.
data Part { text: Text, is_number: Bool }

// The first part is whatever comes before the first number, even if that's nothing.
fn split_at_numbers(text: Str) -> List<Part> {
  var parts: List<Part> = [Part { text: "", is_number: false }]
  for c in text.chars {
    part = match unicode.digit_value(c) {
      some(digit) => Part { text: "{digit}", is_number: true }
      none => Part { text: "{c}", is_number: false }
    }

    last = parts.size - 1
    if parts[last].is_number == part.is_number {
      parts[last].text.add(part.text)
    } else {
      parts.push(part)
    }
  }

  parts
}
