// Answers, for any date, what money paid then is worth and which quotes decide that.
import time { Date }
import ../figures
import ../rules/bond { Flow, face }
import ../rules/payments
import ../rules/risk { main_drivers }
import ../worksheet

var chosen: Date? = none

// Until a date is chosen, it's a quarter of the way along the curve, which is the chart's middle.
pub live day: Int = match @chosen {
  some(date) => time.days_between(worksheet.sheet.settlement, date)
  none => worksheet.curve.end_day() / 4
}

pub fn move_to(target: Int) { @chosen = worksheet.date_on(target) }

pub view Probe() {
  curve = worksheet.curve

  <div id="probe">
    <div class="question">
      <label>
        "100 paid on"
        <input type="date" value={@chosen else worksheet.date_on(@day)} on.input={@chosen = value}/>
      </label>
      if @day < 0 {
        <span>"is before settlement."</span>
      } else if not payments.can_reach(curve, @day) {
        <span>"is too far past the curve."</span>
      } else {
        <span>"is worth " <strong>{figures.price(face * curve.discount(@day))}</strong></span>
      }
    </div>
    if @day >= 0 and payments.can_reach(curve, @day) { <Drivers day={@day}/> }
  </div>
}

view Drivers(day: Int) {
  curve = worksheet.curve
  sensitivities = worksheet.risk.sensitivities([Flow { day, amount: face }])
  drivers = main_drivers(sensitivities, 3)
  (zero, forward) = (figures.rate(curve.zero_rate(day)), figures.rate(curve.forward_rate(day)))
  carried = if day > curve.end_day() { ", carried on from the last bond" } else { "" }

  <p class="rates">"Zero rate {zero}, forward rate {forward}{carried}."</p>

  largest = drivers.first() else return

  <p>"If one quote rises by 1, that value moves by"</p>
  <ol>
    for position in drivers {
      sensitivity = sensitivities[position]
      width = (100.0 * (sensitivity / sensitivities[largest]).abs()).round_to(1)
      <li>
        <span>{worksheet.bond_name(curve.segments[position].bond.id)}</span>
        <span>
          <span class="pull" class.loss={sensitivity < 0.0} style.width="{width}%"></span>
        </span>
        <span>{figures.signed(sensitivity, 4)}</span>
      </li>
    }
  </ol>
}
