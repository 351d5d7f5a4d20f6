import icons { Icon }
import ./views/bond_grid { BondGrid }
import ./worksheet

view Page() {
  <div class="page">
    <header class="masthead">
      <h1><Icon name={icons.chart_spline}/>"Interest Curve Worksheet"</h1>
    </header>
    <main>
      <Quotes/>
    </main>
  </div>
}

view Quotes() {
  <section id="quotes" class="panel" aria-labelledby="quotes-title">
    <header>
      <hgroup>
        <h2 id="quotes-title">"Bond quotes"</h2>
        <p>"Type or paste in the blue columns. Prices are clean, as 99.52 or 99-16+."</p>
      </hgroup>
      <button class="ghost small" on.click={worksheet.sort_bonds()}>
        <Icon name={icons.arrow_down_narrow_wide}/>"Sort by maturity"
      </button>
    </header>
    <BondGrid/>
  </section>
}
