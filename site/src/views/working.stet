// The arithmetic of one step of the curve, for the bond under the grid's cursor.
import fields
import icons { Icon }
import extra/data_table
import ../figures
import ../rules/curve { Curve, Segment }
import ../rules/quotes { Standing }
import ../worksheet
import ./bond_grid
import ./more_rows { MoreRows }
import ./panel { Panel }
import ./replay

pub view Working() {
  (curve, row) = (worksheet.curve, replay.row)

  if curve.position_of(row) is some(step) {
    <Step curve={curve} step={step}/>
  } else {
    <Panel id="working" title="The working" hint="How one bond adds its step to the curve.">
      <p class="reason">{why_no_step(quotes.standing_of(worksheet.sheet, curve, row))}</p>
    </Panel>
  }
}

fn why_no_step(standing: Standing) -> Text {
  match standing {
    :blank | :in_curve => "Choose a bond in the grid or on the chart to see its step."
    :unfinished => "This bond needs a maturity, a coupon and a price before the curve can use it."
    :matured => "This bond matures on or before settlement, so it has nothing left to pay."
    :unticked => "This bond isn't ticked, so Repriced shows what the other bonds make it worth."
    :same_maturity(other) => "Only one bond can fix a date, and the {worksheet.bond_name(other)} is"
      + " listed first. Untick that one to use this one."
    :no_rate => "No rate gives this bond's price. That happens when the coupons that shorter bonds"
      + " have already valued are worth more than the whole price, so check all three entries."
  }
}

view Step(curve: Curve, step: Size) {
  segment = curve.segments.get(step) else return
  yield = figures.rate(segment.bond.yield_to_maturity() else F64.nan())

  <Panel
    id="working"
    title="Step {step + 1} of {curve.segments.size}: the {worksheet.bond_name(segment.bond.id)}"
    hint="It yields {yield}. Its step is the one rate that makes its payments worth its price."
  >
    view buttons() {
      <button class="ghost small" disabled={step == 0} on.click={go_to_step(step - 1)}>
        <Icon name={icons.chevron_left}/>"Shorter"
      </button>
      <button
        class="ghost small"
        disabled={step + 1 == curve.segments.size}
        on.click={go_to_step(step + 1)}
      >
        "Longer"<Icon name={icons.chevron_right}/>
      </button>
    }
    <Sum curve={curve} segment={segment}/>
    <details>
      <summary>
        "Its {segment.bond.payments().size.with_noun("payment", "payments")}, date by date"
      </summary>
      <Schedule curve={curve} segment={segment}/>
    </details>
  </Panel>
}

fn go_to_step(step: Int) {
  replay.stop()
  if worksheet.curve.segments.get(step) is some(segment) { bond_grid.select(segment.bond.id) }
}

view Sum(curve: Curve, segment: Segment) {
  bond = segment.bond
  early = bond.payments().filter(flow => flow.day <= segment.start_day)
  later = (bond.payments().size - early.size).with_noun("later payment", "later payments")
  (from, to) = (worksheet.date_text(segment.start_day), worksheet.date_text(segment.end_day()))

  <dl class="sum">
    <Term label="Quoted price" figure={figures.price(bond.clean_price)}/>
    <Term sign="+" label="Accrued interest" figure={figures.price(bond.accrued)}/>
    <Term
      sign="−"
      label="{early.size.with_noun("coupon", "coupons")} valued by shorter bonds"
      figure={figures.price(curve.value(early))}
    />
    <Term
      sign="="
      label="Left for {later}"
      figure={figures.price(bond.dirty_price() - curve.value(early))}
    />
    <Term sign="→" label="Rate from {from}" figure={figures.rate(segment.forward)} class="answer"/>
    <Term
      sign="→"
      label="Worth of 1 on {to}"
      figure={figures.discount(curve.discount(segment.end_day()))}
      class="answer"
    />
  </dl>
}

view Term(sign: Str = "", label: Str, figure: Str, ...div) {
  <div ...>
    <dt>{label}</dt>
    <dd>
      if not sign.is_empty() { <span class="sign">"{sign} "</span> }{figure}
    </dd>
  </div>
}

data Payment { date: Text, amount: Text, discount: Text, value: Text, source: Text }

Payment is fields.Fields

view Schedule(curve: Curve, segment: Segment) {
  live payments = segment.bond.payments().map(flow => Payment {
    date: worksheet.date_text(flow.day),
    amount: figures.price(flow.amount),
    discount: figures.discount(curve.discount(flow.day)),
    value: figures.price(curve.value([flow])),
    source: if flow.day <= segment.start_day { "Shorter bonds" } else { "This step" },
  })

  live table = data_table.table(
    @payments,
    payment => payment.date,
    columns: [
      data_table.column("date", "Date", sortable: false),
      data_table.column("amount", "Pays", sortable: false, numeric: true),
      data_table.column("discount", "Discount", sortable: false, numeric: true),
      data_table.column("value", "Worth today", sortable: false, numeric: true),
      data_table.column("source", "Valued by", sortable: false),
    ],
    is_paged: false,
  )

  <MoreRows count={@payments.size}>
    <data_table.Table table={@table} label="The bond's payments" cards={false} class="schedule"/>
  </MoreRows>
}
