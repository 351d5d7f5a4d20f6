// The list of doubtful quotes, under the bond grid.
import icons { Icon }
import ../figures
import ../rules/kinks { Doubt }
import ../rules/quotes
import ../worksheet
import ./bond_grid

pub view Doubts() {
  limit = worksheet.sheet.kink_limit_bp

  <div id="doubts" role="status">
    for doubt in worksheet.doubts key doubt.bond_id { <Warning doubt={doubt}/> }
    if worksheet.doubts.size == kinks.max_doubts {
      <p class="muted">"These are the sharpest kinks. Any others will show as these are mended."</p>
    } else if worksheet.doubts.is_empty() and worksheet.curve.segments.size >= 3 {
      <p class="all-clear">
        <Icon name={icons.circle_check}/>
        "No kink in the forward rates is over {limit} bp."
      </p>
    }
  </div>
}

view Warning(doubt: Doubt) {
  name = worksheet.bond_name(doubt.bond_id)
  bond = quotes.bond_at(worksheet.sheet, doubt.bond_id) else return

  <div class="doubt">
    <Icon name={icons.triangle_alert}/>
    <p>
      <strong>"The {name} puts a kink of {figures.basis_points(doubt.kink)} in the curve."</strong>
      " It's quoted at {figures.number(bond.clean_price, 3)}, and the other bonds suggest about"
      " {figures.number(doubt.fair_price, 3)}."
      if kinks.other_suspect(worksheet.curve, worksheet.doubts, doubt) is some(other) {
        " The prices can't tell whether it or the {worksheet.bond_name(other)} is wrong, so check"
        " both."
      }
    </p>
    <button
      class="small"
      aria-label="Go to the quote for the {name}"
      on.click={bond_grid.focus_on(doubt.bond_id)}
    >
      "Go to the quote"
    </button>
    <button class="small" aria-label="Leave out the {name}" on.click={leave_out(doubt.bond_id)}>
      "Leave out"
    </button>
  </div>
}

// The button goes with its warning, so the focus moves to the bond's row.
fn leave_out(position: Int) {
  worksheet.set_included(Size(position), false)
  bond_grid.focus_on(position)
}
