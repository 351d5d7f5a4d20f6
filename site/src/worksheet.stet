// The page's state: the sheet that's saved in the browser, and what's worked out from it.
import locale
import storage
import time
import extra/undo { History }
import ./figures
import ./rules/bond { Flow }
import ./rules/booking
import ./rules/curve { Curve }
import ./rules/entries { Lot, SmallestTrade }
import ./rules/example
import ./rules/kinks
import ./rules/portfolio { Portfolio }
import ./rules/quotes
import ./rules/risk { Risk, main_drivers }
import ./rules/schedule { Convention, Day }
import ./rules/sheet { BondRow, HoldingRow, KinkLimit, PaymentRow, Sheet }

var first_sheet = example.example_sheet(today())

// The browser's date when the page opened, or at the last change since.
var latest_day = today()
var history = History<Sheet>.new(max_steps: 200)

live store = storage.slot("worksheet", @first_sheet, on.outside_change: follow_other_tab())

pub live sheet = @store.value
pub live curve = quotes.curve_of(@sheet)
pub live risk = Risk(@curve)
live portfolio = Portfolio.on_curve(@sheet, @risk)
pub live flows = @portfolio.flows
pub live holdings = @portfolio.holdings
pub live hedge = @portfolio.hedge
pub live offsets = @portfolio.offsets()
pub live has_values = not @flows.is_empty() or not @holdings.is_empty()
pub live doubts = kinks.doubts_of(@sheet, @curve)

pub live is_unreadable = @store.is_unreadable
pub live days_since_settlement = time.days_between(@sheet.settlement, @latest_day)
pub live can_undo = @history.can_undo()
pub live can_redo = @history.can_redo()

// The curve as it was before the last change that moved it.
pub var earlier_curve: Curve? = none

pub fn bond_name(position: Int) -> Text {
  figures.bond_name(@sheet.bonds.get(position) else BondRow {})
}

pub fn is_doubted(position: Int) -> Bool { @doubts.any(doubt => doubt.bond_id == position) }

// The name of the bond whose price moves the value of `flow` most.
pub fn driver_name(flow: Flow) -> Text? {
  position = try main_drivers(@risk.sensitivities([flow]), 1).first()
  bond_name(@curve.segments[position].bond.id)
}

// The date that's `day` days after settlement.
pub fn date_on(day: Int) -> time.Date {
  @sheet.settlement.plus_days(day) else panic("every day was counted from a date")
}

pub fn date_text(day: Int) -> Text { figures.date(date_on(day)) }

pub fn today() -> Day {
  date = locale.local_date(Clock.now()) else time.date(Clock.now())
  Day.of(date) else time.Date { year: 2027, month: 1, day: 15 }
}

fn change(make_change: pure fn(edit Sheet)) {
  (sheet_before, curve_before) = (copy @sheet, copy @curve)
  @store.change(it => make_change(edit it))
  @latest_day = today()
  if @sheet != sheet_before { @history.record(sheet_before) }
  keep_earlier_curve(curve_before, sheet_before.settlement)
}

// A curve that counted its days from another date can't be drawn behind this one.
fn keep_earlier_curve(before: Curve, settlement: Day) {
  if @sheet.settlement != settlement or before.segments.is_empty() {
    @earlier_curve = none
  } else if not @curve.has_same_rates(before) {
    @earlier_curve = before
  }
}

pub fn undo() {
  var earlier = copy @sheet
  if @history.undo(edit earlier) { restore(earlier) }
}

pub fn redo() {
  var later = copy @sheet
  if @history.redo(edit later) { restore(later) }
}

fn restore(version: Sheet) {
  (settlement, curve_before) = (@sheet.settlement, copy @curve)
  @store.set(version)
  @latest_day = today()
  keep_earlier_curve(curve_before, settlement)
}

// After another tab has changed the sheet, Undo here would erase that work.
fn follow_other_tab() {
  @history.clear()
  @earlier_curve = none
  @latest_day = today()
}

pub fn start_blank() {
  settlement = today()
  change(it => it = Sheet { ..it, settlement, bonds: [], payments: [], holdings: [] })
}

pub fn load_example() {
  sample = copy @first_sheet
  change(it => it = sample)
}

pub fn put_bonds(rows: [(Size, BondRow)]) {
  change(it => for (position, row) in rows { it.put_bond(position, row) })
}

pub fn set_included(position: Size, is_included: Bool) {
  row = @sheet.bonds.get(position) else return
  put_bonds([(position, BondRow { ..row, is_included })])
}

pub fn set_marked(position: Size, is_marked: Bool) {
  row = @sheet.bonds.get(position) else return
  put_bonds([(position, BondRow { ..row, is_marked })])
}

pub fn remove_bond(position: Size) { change(it => it.remove_bond(position)) }

pub fn sort_bonds() { change(it => it.sort_bonds()) }

pub fn put_payments(rows: [(Size, PaymentRow)]) {
  change(it => for (position, row) in rows { it.put_payment(position, row) })
}

pub fn remove_payment(position: Size) { change(it => it.remove_payment(position)) }

pub fn put_holdings(rows: [(Size, HoldingRow)]) {
  change(it => for (position, row) in rows { it.put_holding(position, row) })
}

pub fn remove_holding(position: Size) { change(it => it.remove_holding(position)) }

// Returns false if another tab has just changed the sheet, so that the trades were out of date.
pub fn book_trades() -> Bool {
  (shown, booked) = (copy @sheet, booking.holdings_after(@sheet, @offsets))
  change(it => if it == shown { it.holdings = copy booked })
  @sheet.holdings == booked
}

pub fn set_settlement(settlement: Day) { change(it => it.settlement = settlement) }

pub fn set_convention(convention: Convention) { change(it => it.convention = convention) }

pub fn set_kink_limit(limit: KinkLimit) { change(it => it.kink_limit_bp = limit) }

pub fn set_lot(lot: Lot) { change(it => it.lot = lot) }

pub fn set_smallest_trade(size: SmallestTrade) { change(it => it.smallest_trade = size) }
