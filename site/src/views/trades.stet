// The trades by themselves, the lot and the smallest trade that size them, and booking them.
import widgets/toasts
import ../figures
import ../rules/booking { TooLarge }
import ../rules/skipping { risk_limit }
import ../worksheet
import ./offset_scope
import ./panel { Panel }
import ./trade_sizes { Setting, SizeField }

live is_for_one = offset_scope.chosen is :selected_payment
live to_trade = offset_scope.shown.filter(offset => offset.is_trade())

// Pressing Book takes the focus from a field, so what was typed there is refused just before the
// click, and the trades on show aren't those that the trader meant. So `just_refused` lasts until
// the next click. That makes it `held_up_booking` if it's on Book, and `refused` if it isn't.
type Refusal =
  | just_refused(Setting)
  | held_up_booking(Setting)
  | refused(Setting)
  | too_large(bond_id: Int)

fn Refusal.message(self) -> Text {
  match self {
    :just_refused(setting) | :refused(setting) => setting.why_refused()
    :held_up_booking(setting) => "{setting.why_refused()} Nothing was booked."
    :too_large(bond_id) => "Nothing was booked, since a holding of the"
      + " {worksheet.bond_name(bond_id)} would pass a trillion in face value."
  }
}

pub view TradesPanel() {
  var refusal: Refusal? = none

  task drop_stale_refusal {
    restart on worksheet.sheet

    @refusal = none
  }

  // The window hears a click after Book does.
  task wait_for_next_click {
    run while @refusal is some(:just_refused(_))

    await Window.wait_for(["click"])
    if @refusal is some(:just_refused(setting)) { @refusal = :refused(setting) }
  }

  fn enter(setting: Setting, text: Str) {
    @refusal = if setting.enter(text) { none } else { :just_refused(setting) }
  }

  fn book() {
    if @refusal is some(:just_refused(setting)) {
      @refusal = :held_up_booking(setting)
      return
    }

    count = @to_trade.size.with_noun("trade", "trades")
    is_booked = worksheet.book_trades() catch TooLarge(trade) {
      @refusal = :too_large(trade.bond_id)
      return
    }

    if is_booked {
      toasts.show("Booked {count} to the holdings. Undo reverses that.")
    }
  }

  <Panel
    id="trades"
    title="The trades"
    hint="Tick Hedge beside the quotes of the bonds to trade. With none ticked, they all are."
  >
    view buttons() {
      for setting in Setting.all {
        <SizeField setting={setting} on.enter={enter(setting, value)}/>
      }
      <button class="primary" disabled={@is_for_one or @to_trade.is_empty()} on.click={book()}>
        "Book the trades"
      </button>
    }
    if @refusal is some(refusal) {
      <p class="alert warning" role="alert">{refusal.message()}</p>
    }
    <Untraded/>
    <TradeList/>
  </Panel>
}

// This never scrolls, so that no trade is hidden.
view TradeList() {
  count = if @to_trade.is_empty() {
    "No trades"
  } else {
    @to_trade.size.with_noun("trade", "trades")
  }

  skipped = offset_scope.shown.count(offset => offset.trade is :skipped)

  <p class="count" role="status">
    "{count}{if @is_for_one { " for the selected payment" } else { "" }}"
    if skipped > 0 { ", and {skipped} skipped as too small" }
  </p>
  <ol>
    for offset in @to_trade key offset.bond.id {
      <li>
        <strong>{figures.trade(offset.face_amount())}</strong>
        " of the {worksheet.bond_name(offset.bond.id)}"
        if offset.trade is :needed(_) { " " <span class="muted">"Small, but needed"</span> }
        if worksheet.is_doubted(offset.bond.id) { " " <span class="warning">"Doubtful"</span> }
      </li>
    }
  </ol>
  if @to_trade.any(offset => offset.trade is :needed(_)) {
    <p class="footnote">
      "Some small trades are needed to keep the total risk left within"
      " {figures.money(risk_limit(offset_scope.shown))}, which is the risk of half a lot of every"
      " hedge bond. A larger lot lets more be skipped."
    </p>
  }
}

view Untraded() {
  outside = worksheet.hedge.outside(worksheet.curve)

  if not outside.is_empty() {
    <p class="alert warning untraded" role="status">
      "Marked, but not traded while outside the curve: {outside.map(marked_name).join(", ")}."
      if outside.size == worksheet.hedge.marked.size {
        " That leaves no bond to hedge with, so there are no trades."
      }
    </p>
  }
}

// A row that has no name yet is known by its place.
fn marked_name(position: Int) -> Text {
  row = worksheet.sheet.bonds[position]
  has_name = row.maturity is not none and row.coupon is not none
  "the {worksheet.bond_name(position)}{if has_name { "" } else { " in row {position + 1}" }}"
}
