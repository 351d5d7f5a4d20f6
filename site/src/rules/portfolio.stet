// The way from a sheet to its offsets, which the page and the CSV both take.
import ./bond { Flow }
import ./hedge { Hedge, hedge_of }
import ./holdings { Holding, holdings_of }
import ./offsets { Offset, offsets_for }
import ./payments { flows_of }
import ./quotes { curve_of }
import ./risk { Risk }
import ./sheet { Sheet }

// The payments and holdings that have a value, and what they're to be hedged with.
pub data Portfolio { risk: Risk, flows: List<Flow>, holdings: List<Holding>, hedge: Hedge }

pub fn Portfolio.new(sheet: Sheet) -> Portfolio { Portfolio.on_curve(sheet, Risk(curve_of(sheet))) }

// For a caller that already has the `risk` of the sheet's own curve.
pub fn Portfolio.on_curve(sheet: Sheet, risk: Risk) -> Portfolio {
  Portfolio {
    risk,
    flows: flows_of(sheet, risk.curve),
    holdings: holdings_of(sheet, risk.curve),
    hedge: hedge_of(sheet),
  }
}

pub fn Portfolio.offsets(self) -> List<Offset> {
  offsets_for(@risk, @flows, holdings: @holdings, hedge: @hedge)
}
