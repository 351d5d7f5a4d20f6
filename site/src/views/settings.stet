// The settlement date, and the conventions that all the bonds share.
import icons { Icon }
import time { Date }
import widgets/menus
import ../rules/schedule { Convention, Day, Frequency }
import ../rules/sheet { KinkLimit }
import ../worksheet

pub view Settlement() {
  // A year passes through 0002 and 0020 as it's typed. The field holds those, and the sheet waits.
  var half_typed: Date? = none

  fn enter(date: Date) {
    day = Day.of(date)
    @half_typed = if day is none { date } else { none }
    if day is some(settlement) { worksheet.set_settlement(settlement) }
  }

  <label class="settlement">
    "Settlement"
    <input
      type="date"
      min="1900-01-01"
      max="2199-12-31"
      value={@half_typed else worksheet.date_on(0)}
      on.input={enter(value)}
      on.blur={@half_typed = none}
    />
  </label>
  <button class="ghost" on.click={worksheet.set_settlement(worksheet.today())}>"Today"</button>
  <SettlementAge/>
}

// Values are as of settlement, so an old date mustn't pass for today.
pub view SettlementAge() {
  days = worksheet.days_since_settlement

  if days > 0 {
    <span class="badge warning age">"Settlement was {days.with_noun("day", "days")} ago."</span>
  }
}

const kink_limits: List<KinkLimit> = [10, 25, 50, 100, 200]

pub view Conventions() {
  convention = worksheet.sheet.convention

  <menus.Popover popup_label="How the bonds are read" class="ghost">
    view label() { <Icon name={icons.sliders_horizontal}/>"Conventions" }
    <div class="stack">
      <label>
        "Coupons are paid"
        <select
          value={convention.frequency}
          on.change={worksheet.set_convention(Convention { ..convention, frequency: value })}
        >
          for frequency in Frequency.all {
            <option value={frequency.name}>{frequency.label}</option>
          }
        </select>
      </label>
      <label>
        <input
          type="checkbox"
          checked={convention.keeps_month_end}
          on.change={worksheet.set_convention(Convention {
            ..convention,
            keeps_month_end: checked,
          })}
        />
        "Month-end bonds pay at month end"
      </label>
      <small class="muted">"A 30 April bond then pays on 31 October, as a US Treasury does."</small>
      <label>
        "Doubt a quote at a kink over"
        <select value={worksheet.sheet.kink_limit_bp} on.change={worksheet.set_kink_limit(value)}>
          for limit in kink_limits { <option value="{limit}">"{limit} bp"</option> }
        </select>
      </label>
    </div>
  </menus.Popover>
}
