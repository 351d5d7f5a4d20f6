// The trades by themselves, the lot and the smallest trade that size them, and booking them.
import widgets/toasts
import ../figures
import ../rules/booking { TooLarge }
import ../rules/entries
import ../rules/skipping { risk_limit }
import ../worksheet
import ./offset_scope
import ./panel { Panel }

live is_for_one = offset_scope.chosen is :selected_payment
live to_trade = offset_scope.shown.filter(offset => offset.is_trade())

pub view TradesPanel() {
  var refusal = ""

  // Pressing Book takes the focus from a field, so what she typed is refused just before the click.
  var is_just_refused = false

  task drop_stale_refusal {
    restart on worksheet.sheet

    @refusal = ""
    @is_just_refused = false
  }

  // The window hears a click after Book does, so only the first can be held up.
  task wait_for_next_click {
    run while @is_just_refused

    await Window.wait_for(["click"])
    @is_just_refused = false
  }

  fn enter_lot(text: Str) {
    lot = entries.read_lot(text)
    @refusal = if lot is none { "The lot wasn't changed. It {entries.lot_misfit}." } else { "" }
    @is_just_refused = lot is none
    if lot is some(taken) { worksheet.set_lot(taken) }
  }

  fn enter_smallest_trade(text: Str) {
    size = entries.read_smallest_trade(text)
    @refusal = if size is none {
      "The smallest trade wasn't changed. It {entries.smallest_trade_misfit}."
    } else {
      ""
    }

    @is_just_refused = size is none
    if size is some(taken) { worksheet.set_smallest_trade(taken) }
  }

  fn book() {
    if @is_just_refused {
      @refusal += " Nothing was booked."
      return
    }

    count = @to_trade.size.with_noun("trade", "trades")
    is_booked = worksheet.book_trades() catch TooLarge(trade) {
      @refusal = "Nothing was booked, since a holding of the {worksheet.bond_name(trade.bond_id)}"
        + " would pass a trillion in face value."
      return
    }

    if is_booked {
      toasts.show("Booked {count} to the holdings. Undo reverses that.")
    }
  }

  <Panel
    id="trades"
    title="The trades"
    hint="Tick Hedge beside the quotes of the bonds to trade. With none ticked, they all are."
  >
    view buttons() {
      <SizeField label="Lot" size={worksheet.sheet.lot} on.enter={enter_lot(value)}/>
      <SizeField
        label="Smallest trade"
        size={worksheet.sheet.smallest_trade}
        on.enter={enter_smallest_trade(value)}
      />
      <button class="primary" disabled={@is_for_one or @to_trade.is_empty()} on.click={book()}>
        "Book the trades"
      </button>
    }
    if not @refusal.is_empty() { <p class="alert warning" role="alert">{@refusal}</p> }
    <Untraded/>
    <TradeList/>
  </Panel>
}

view SizeField(label: Str, size: Int, on.enter: Text) {
  <label class="size">
    {label}
    <input autocomplete="off" value={size.with_commas()} on.change={on.enter(value)}/>
  </label>
}

// This never scrolls, so that no trade is hidden.
view TradeList() {
  count = if @to_trade.is_empty() {
    "No trades"
  } else {
    @to_trade.size.with_noun("trade", "trades")
  }

  skipped = offset_scope.shown.count(offset => offset.trade is :skipped)

  <p class="count" role="status">
    "{count}{if @is_for_one { " for the selected payment" } else { "" }}"
    if skipped > 0 { ", and {skipped} skipped as too small" }
  </p>
  <ol>
    for offset in @to_trade key offset.bond.id {
      <li>
        <strong>{figures.trade(offset.face_amount())}</strong>
        " of the {worksheet.bond_name(offset.bond.id)}"
        if offset.trade is :needed(_) { " " <span class="muted">"Small, but needed"</span> }
        if worksheet.is_doubted(offset.bond.id) { " " <span class="warning">"Doubtful"</span> }
      </li>
    }
  </ol>
  if @to_trade.any(offset => offset.trade is :needed(_)) {
    <p class="footnote">
      "Some small trades are needed to keep the total risk left within"
      " {figures.money(risk_limit(offset_scope.shown))}, which is the risk of half a lot of every"
      " hedge bond. A larger lot lets more be skipped."
    </p>
  }
}

view Untraded() {
  outside = worksheet.hedge.outside(worksheet.curve)

  if not outside.is_empty() {
    <p class="alert warning untraded" role="status">
      "Marked, but not traded while outside the curve: {outside.map(marked_name).join(", ")}."
      if outside.size == worksheet.hedge.marked.size {
        " That leaves no bond to hedge with, so there are no trades."
      }
    </p>
  }
}

// A row that has no name yet is known by its place.
fn marked_name(position: Int) -> Text {
  row = worksheet.sheet.bonds[position]
  has_name = row.maturity is not none and row.coupon is not none
  "the {worksheet.bond_name(position)}{if has_name { "" } else { " in row {position + 1}" }}"
}
