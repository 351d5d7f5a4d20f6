// What the payments and the holdings are worth, and how they and their offsets fare when yields
// move.
import ../figures
import ../rules/holdings
import ../rules/offsets { try_yield_shift }
import ../rules/payments
import ../worksheet
import ./panel { Panel }
import ./settings { SettlementAge }

pub view Summary() {
  valued = worksheet.flows.size
  left_out = leaving_out(worksheet.sheet.payments.count(row => not row.is_blank()) - valued)

  <Panel
    id="summary"
    title="Worth today"
    hint="{valued.with_noun("payment", "payments")} valued at {worksheet.date_text(0)}{left_out}."
  >
    view buttons() { <SettlementAge/> }
    if valued == 0 {
      <p class="empty">"Once a payment has a value, the total shows here."</p>
    } else {
      <Total/>
    }
    if not worksheet.holdings.is_empty() { <HeldTotal/> }
    if worksheet.has_values { <WhatIf/> }
  </Panel>
}

fn leaving_out(unvalued: Int) -> Text {
  if unvalued > 0 { ", leaving out {unvalued} with no value" } else { "" }
}

view Total() {
  worth = figures.money(payments.worth(worksheet.curve, worksheet.flows))
  starred = worksheet.flows.count(flow => payments.is_past_the_curve(worksheet.curve, flow))

  <p class="total">"{if starred > 0 { "*" } else { "" }}{worth}"</p>
  if starred > 0 {
    <p class="starred">
      "* Includes {starred.with_noun("payment", "payments")} after the last bond."
    </p>
  }
}

view HeldTotal() {
  (curve, counted) = (worksheet.curve, worksheet.holdings)
  left_out = leaving_out(worksheet.sheet.holdings.count(row => not row.is_blank()) - counted.size)
  worth = figures.money(holdings.worth(curve, counted))
  starred = counted.count(held => held.is_past_the_curve(curve))

  <div class="held">
    <p class="muted">"{counted.size.with_noun("holding", "holdings")}{left_out}"</p>
    <p class="held-total">"{if starred > 0 { "*" } else { "" }}{worth}"</p>
    if starred > 0 {
      <p class="starred">
        "* Includes {starred.with_noun("holding", "holdings")} after the last bond."
      </p>
    }
  </div>
}

view WhatIf() {
  var shift_bp = 25
  live shift = F64(@shift_bp) / 10_000.0
  live trial = try_yield_shift(
    worksheet.curve,
    worksheet.flows,
    worksheet.offsets,
    @shift,
    holdings: worksheet.holdings,
  )

  <label>
    "If every bond's yield {if @shift_bp < 0 { "falls" } else { "rises" }} {@shift_bp.abs()} bp"
    <input type="range" min="-200" max="200" step="5" value={edit @shift_bp}/>
  </label>
  if @trial is some(trial) {
    <dl>
      <div><dt>"The payments"</dt><dd>{figures.gain(trial.payments)}</dd></div>
      <div><dt>"The holdings"</dt><dd>{figures.gain(trial.holdings)}</dd></div>
      <div><dt>"The trades that offset them"</dt><dd>{figures.gain(trial.offsets)}</dd></div>
      <div class="net">
        <dt>"Together"</dt>
        <dd>{figures.total_gain([trial.payments, trial.holdings, trial.offsets])}</dd>
      </div>
    </dl>
  } else {
    <p class="muted">"No curve fits the prices that those yields give."</p>
  }
}
