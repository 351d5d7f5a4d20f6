// Whose offsets are on show, in both the table of offsets and the list of trades.
import ../rules/offsets { Offset, offsets_for }
import ../worksheet
import ./payment_grid

pub type Scope = everything | selected_payment

pub var chosen = Scope.everything

pub fn choose(scope: Scope) { @chosen = scope }

// A selected payment is offset by itself, as if nothing were held.
pub live shown: List<Offset> = match (@chosen, payment_grid.selected_flow) {
  (:everything, _) => worksheet.offsets
  (:selected_payment, some(flow)) => offsets_for(worksheet.risk, [flow], hedge: worksheet.hedge)
  (:selected_payment, none) => []
}
