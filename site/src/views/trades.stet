// The trades by themselves, and the lot that they're rounded to.
import ../rules/entries
import ../worksheet
import ./panel { Panel }

pub view TradesPanel() {
  var is_lot_refused = false

  task drop_stale_refusal {
    restart on worksheet.sheet

    @is_lot_refused = false
  }

  fn enter_lot(text: Str) {
    lot = entries.read_lot(text)
    @is_lot_refused = lot is none
    if lot is some(taken) { worksheet.set_lot(taken) }
  }

  <Panel id="trades" title="The trades" hint="Each is rounded to the nearest lot of face value.">
    view buttons() {
      <label class="lot">
        "Lot"
        <input
          autocomplete="off"
          value={worksheet.sheet.lot.with_commas()}
          on.change={enter_lot(value)}
        />
      </label>
    }
    if @is_lot_refused {
      <p class="alert warning" role="alert">"The lot wasn't changed. It {entries.lot_misfit}."</p>
    }
  </Panel>
}
