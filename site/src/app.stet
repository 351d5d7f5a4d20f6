import icons { Icon }
import widgets/toasts
import widgets/tooltips
import ./views/bond_grid { BondGrid }
import ./views/chart { Chart }
import ./views/commands { Commands }
import ./views/doubts { Doubts }
import ./views/holding_grid { HoldingGrid }
import ./views/offset_table { OffsetPanel }
import ./views/panel { Panel }
import ./views/payment_grid { PaymentGrid }
import ./views/presses
import ./views/probe { Probe }
import ./views/replay { ReplayButton }
import ./views/settings { Conventions, Settlement }
import ./views/summary { Summary }
import ./views/trades { TradesPanel }
import ./views/working { Working }
import ./worksheet

view Page() {
  <div
    class="page"
    style.top="{presses.nudge}px"
    on.mount={presses.hold_still()}
    on.keydown={commands.press(event)}
  >
    <header class="masthead">
      <h1><Icon name={icons.chart_spline}/>"Interest Curve Worksheet"</h1>
      <MadeUpBadge/>
      <div class="row"><Settlement/><Conventions/><Commands/></div>
    </header>
    if worksheet.is_unreadable {
      <p class="alert warning unreadable" role="alert">
        "The sheet that's saved in this browser couldn't be read, so this is the example. Your first"
        " change will replace the saved sheet."
      </p>
    }
    <main>
      <QuotesPanel/>
      <CurvePanel/>
      <Working/>
      <PaymentsPanel/>
      <div class="beside-grids"><Summary/></div>
      <HoldingsPanel/>
      <OffsetPanel/>
      <TradesPanel/>
    </main>
    <Method/>
    <toasts.ToastList/>
    <tooltips.Tooltips/>
  </div>
}

view MadeUpBadge() {
  count = worksheet.sheet.made_up_quotes()

  if count > 0 {
    <span class="badge">{count.with_noun("made-up quote remains", "made-up quotes remain")}</span>
  }
}

view QuotesPanel() {
  <Panel
    id="quotes"
    title="Bond quotes"
    hint="Type or paste in the blue columns. Prices are clean, as 99.52 or 99-16+."
  >
    view buttons() {
      <button class="ghost small" on.click={worksheet.sort_bonds()}>
        <Icon name={icons.arrow_down_narrow_wide}/>"Sort by maturity"
      </button>
    }
    <BondGrid/>
    <Doubts/>
  </Panel>
}

view CurvePanel() {
  <Panel id="curve" title="The curve" hint="Each step is the rate between two maturities.">
    view buttons() { <ReplayButton/> }
    if worksheet.curve.segments.is_empty() {
      <p class="empty">"Give one bond a maturity, a coupon and a price, and the curve begins."</p>
    } else {
      <Chart/>
      <Probe/>
    }
  </Panel>
}

view PaymentsPanel() {
  <Panel
    id="payments"
    title="Expected payments"
    hint="What the desk receives is positive, and what it pays is negative, as 250k or -1.5m."
  >
    <PaymentGrid/>
  </Panel>
}

view HoldingsPanel() {
  <Panel
    id="holdings"
    title="Holdings"
    hint="Bonds that the desk holds, quoted or not. A face value is negative if it's short."
  >
    <HoldingGrid/>
  </Panel>
}

view Method() {
  <footer class="method">
    <p>
      <strong>"The curve. "</strong>
      "The forward rate is flat between maturities, and the zero rate is its average from"
      " settlement. Both are continuously compounded over years of 365 days. The chart's time axis"
      " is stretched at the short end."
    </p>
    <p>
      <strong>"The bonds. "</strong>
      "Coupon dates are counted back from maturity, and aren't moved for weekends or holidays."
      " Interest accrues by actual days in the period. A basis point (bp) is 0.01%."
    </p>
    <p>
      <strong>"Your sheet. "</strong>
      "It's saved in this browser and sent nowhere. The offsets hold for small moves in the quotes,"
      " and leave out the cost of trading and funding."
    </p>
  </footer>
}
