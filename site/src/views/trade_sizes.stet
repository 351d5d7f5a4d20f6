// The two settings that size the trades, and their fields.
import ../rules/entries
import ../worksheet

pub table Setting | label: Str       | misfit: Str {
  lot             | "Lot"            | entries.lot_misfit
  smallest_trade  | "Smallest trade" | entries.smallest_trade_misfit
}

fn Setting.size(self) -> Int {
  match self {
    :lot => worksheet.sheet.lot
    :smallest_trade => worksheet.sheet.smallest_trade
  }
}

// Returns false if the text is refused.
pub fn Setting.enter(self, text: Str) -> Bool {
  match self {
    :lot => worksheet.set_lot(entries.read_lot(text) else return false)
    :smallest_trade =>
      worksheet.set_smallest_trade(entries.read_smallest_trade(text) else return false)
  }

  true
}

pub fn Setting.why_refused(self) -> Text {
  "The {@label.lower_ascii()} wasn't changed. It {@misfit}."
}

pub view SizeField(setting: Setting, on.enter: Text) {
  live size = setting.size()

  <label class="size">
    {setting.label}
    <input autocomplete="off" value={@size.with_commas()} on.change={on.enter(value)}/>
  </label>
}
