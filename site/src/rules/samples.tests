// Values that several of the rules' tests share.
import time
import ./schedule { Day }

pub fn day(text: Str) -> Day {
  date = time.Date.parse(text) else panic("{text} isn't a date")
  Day.of(date) else panic("{text} is out of range")
}
