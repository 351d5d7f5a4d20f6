// What the payments and the holdings are worth, and how they and their offsets fare when yields
// move.
import ../figures
import ../rules/trial { try_yield_shift }
import ../valuation { Total }
import ../worksheet
import ./panel { Panel }
import ./settings { SettlementAge }

live payments_total = valuation.total_of_payments(worksheet.flows, worksheet.curve)
live holdings_total = valuation.total_of_holdings(worksheet.holdings, worksheet.curve)

pub view Summary() {
  valued = worksheet.flows.size
  left_out = leaving_out(worksheet.sheet.payments.count(row => not row.is_blank()) - valued)

  <Panel
    id="summary"
    title="Worth today"
    hint="{valued.with_noun("payment", "payments")} valued at {worksheet.date_text(0)}{left_out}."
  >
    view buttons() { <SettlementAge/> }
    if valued == 0 {
      <p class="empty">"Once a payment has a value, the total shows here."</p>
    } else {
      <Worth total={@payments_total} noun="payment" class="total"/>
    }
    if not worksheet.holdings.is_empty() { <Held/> }
    if worksheet.has_values { <WhatIf/> }
  </Panel>
}

fn leaving_out(unvalued: Int) -> Text {
  if unvalued > 0 { ", leaving out {unvalued} with no value" } else { "" }
}

view Held() {
  counted = worksheet.holdings.size
  left_out = leaving_out(worksheet.sheet.holdings.count(row => not row.is_blank()) - counted)

  <div class="held">
    <p class="muted">"{counted.with_noun("holding", "holdings")}{left_out}"</p>
    <Worth total={@holdings_total} noun="holding" class="held-total"/>
  </div>
}

view Worth(total: Total, noun: Str, ...p) {
  <p ...>{valuation.with_star(figures.money(total.worth), total.starred > 0)}</p>
  if total.starred > 0 {
    <p class="starred">
      "* Includes {total.starred.with_noun(noun, "{noun}s")} after the last bond."
    </p>
  }
}

view WhatIf() {
  var shift_bp = 25
  live shift = F64(@shift_bp) / 10_000.0
  live trial = try_yield_shift(
    worksheet.curve,
    worksheet.flows,
    worksheet.offsets,
    @shift,
    holdings: worksheet.holdings,
  )

  <label>
    "If every bond's yield {if @shift_bp < 0 { "falls" } else { "rises" }} {@shift_bp.abs()} bp"
    <input type="range" min="-200" max="200" step="5" value={edit @shift_bp}/>
  </label>
  if @trial is some(trial) {
    <dl>
      <div><dt>"The payments"</dt><dd>{figures.gain(trial.payments)}</dd></div>
      <div><dt>"The holdings"</dt><dd>{figures.gain(trial.holdings)}</dd></div>
      <div><dt>"The trades that offset them"</dt><dd>{figures.gain(trial.offsets)}</dd></div>
      <div class="net">
        <dt>"Together"</dt>
        <dd>{figures.total_gain([trial.payments, trial.holdings, trial.offsets])}</dd>
      </div>
    </dl>
  } else {
    <p class="muted">"No curve fits the prices that those yields give."</p>
  }
}
