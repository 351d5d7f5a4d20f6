import icons { Icon }
import ./views/bond_grid { BondGrid }
import ./views/chart { Chart }
import ./views/doubts { Doubts }
import ./worksheet

view Page() {
  <div class="page">
    <header class="masthead">
      <h1><Icon name={icons.chart_spline}/>"Interest Curve Worksheet"</h1>
    </header>
    <main>
      <Quotes/>
      <CurvePanel/>
    </main>
  </div>
}

view Quotes() {
  <section id="quotes" class="panel" aria-labelledby="quotes-title">
    <header>
      <hgroup>
        <h2 id="quotes-title">"Bond quotes"</h2>
        <p>"Type or paste in the blue columns. Prices are clean, as 99.52 or 99-16+."</p>
      </hgroup>
      <button class="ghost small" on.click={worksheet.sort_bonds()}>
        <Icon name={icons.arrow_down_narrow_wide}/>"Sort by maturity"
      </button>
    </header>
    <BondGrid/>
    <Doubts/>
  </section>
}

view CurvePanel() {
  <section id="curve" class="panel" aria-labelledby="curve-title">
    <header>
      <hgroup>
        <h2 id="curve-title">"The curve"</h2>
        <p>"Each step is the rate implied between two maturities."</p>
      </hgroup>
    </header>
    if worksheet.curve.segments.is_empty() {
      <p class="empty">"Give one bond a maturity, a coupon and a price, and the curve begins."</p>
    } else {
      <Chart/>
    }
  </section>
}
