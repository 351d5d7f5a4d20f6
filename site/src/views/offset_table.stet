// The desk's sensitivity to each quote, and the trade in that bond which offsets it.
import fields
import viewport
import extra/data_table
import ../figures
import ../rules/offsets { Offset }
import ../worksheet
import ./more_rows { MoreRows }
import ./offset_scope { Scope }
import ./panel { Panel }
import ./payment_grid

// `share` is the sensitivity over the largest one, from -1 to 1.
data Line {
  bond: Text,
  is_doubted: Bool,
  per_point: Text,
  share: F64,
  per_basis_point: Text,
  trade: Text,
  proceeds: Text,
  risk_left: Text,
}

Line is fields.Fields

fn lines_of(offsets: [Offset]) -> List<Line> {
  var largest = 0.0
  for offset in offsets { largest = max(largest, offset.per_point.abs()) }

  offsets.map(offset => Line {
    bond: worksheet.bond_name(offset.bond.id),
    is_doubted: worksheet.is_doubted(offset.bond.id),
    per_point: figures.gain(offset.per_point),
    share: if largest > 0.0 { offset.per_point / largest } else { 0.0 },
    per_basis_point: figures.gain(offset.per_basis_point),
    trade: if offset.trade is :skipped { "Too small" } else { figures.trade(offset.face_amount()) },
    proceeds: figures.gain(offset.proceeds()),
    risk_left: figures.gain(offset.risk_left),
  })
}

pub view OffsetPanel() {
  <Panel
    id="offsets"
    title="Which quotes matter, and what offsets them"
    hint="Each row moves one quote and holds the rest. Its risk is what 1 bp on its yield does."
  >
    view buttons() {
      <div class="segmented" role="group" aria-label="What to offset">
        <ScopeButton scope={:everything} label="Payments and holdings"/>
        <ScopeButton scope={:selected_payment} label="Selected payment"/>
      </div>
    }
    if offset_scope.chosen is :everything {
      if not worksheet.has_values {
        <p class="empty">
          "Once a payment or a holding has a value, its sensitivity to each quote shows here."
        </p>
      } else {
        <OffsetTable offsets={offset_scope.shown}/>
      }
    } else if payment_grid.selected_flow is some(flow) {
      <p class="scope">"For {figures.money(flow.amount)} on {worksheet.date_text(flow.day)}"</p>
      <OffsetTable offsets={offset_scope.shown}/>
    } else {
      <p class="empty">"In the payments grid, choose a payment that has a value."</p>
    }
  </Panel>
}

view ScopeButton(scope: Scope, label: Str) {
  <button aria-pressed={offset_scope.chosen == scope} on.click={offset_scope.choose(scope)}>
    {label}
  </button>
}

fn figure_column(field: Str, label: Str, width: data_table.Width) -> data_table.Column {
  data_table.column(field, label, sortable: false, width: width, numeric: true)
}

view OffsetTable(offsets: [Offset]) {
  // The bars take the room that the numbers leave, and go before any number would be cut off.
  live is_wide = viewport.width >= 1216
  live bar_width: data_table.Width = viewport.width.clamp(1216, 1600) - 1064
  live columns = [
    data_table.column("bond", "Bond", sortable: false, width: 216),
    figure_column("per_point", "If its price rises 1", 140),
    data_table.column(
      "share",
      "Loss or gain",
      sortable: false,
      hidden: not @is_wide,
      width: @bar_width,
    ),
    figure_column("per_basis_point", "If its yield rises 1 bp", 140),
    figure_column("trade", "Offset, in face value", 160),
    figure_column("proceeds", "Cash from the trade", 160),
    figure_column("risk_left", "Risk left", 120),
  ]
  live table = data_table.table(lines_of(offsets), line => line.bond, @columns, is_paged: false)

  <MoreRows count={offsets.size}>
    <data_table.Table table={@table} label="Sensitivities and offsets" class="scroller">
      view cell(line, field) {
        match field {
          "bond" => {
            "{line.bond} "
            if line.is_doubted { <span class="warning doubtful">"Doubtful"</span> }
          }
          "share" => <Bar share={line.share}/>
          "trade" => <strong>{line.trade}</strong>
          else => "{@table.cell_text(line, field)}"
        }
      }
    </data_table.Table>
  </MoreRows>

  risk_edge = far_edge(@columns, "per_basis_point")

  <dl class="totals">
    <Total
      label="Total risk"
      changes={offsets.map(offset => offset.per_basis_point)}
      style.--span="{risk_edge}px"
    />
    <Total
      label="Total cash"
      changes={offsets.map(offset => offset.proceeds())}
      style.--span="{far_edge(@columns, "proceeds") - risk_edge}px"
    />
    <Total label="Total risk left" changes={offsets.map(offset => offset.risk_left)}/>
  </dl>
}

// How many pixels across the table a column ends.
fn far_edge(columns: [data_table.Column], field: Str) -> Int {
  position = columns.find_where(column => column.field == field) else panic("it's a column")
  data_table.total_width(columns[..=position].filter(column => not column.hidden))
}

view Total(label: Str, changes: [F64], ...div) {
  <div ...><dt>{label}</dt><dd>{figures.total_gain(changes)}</dd></div>
}

// It grows from the middle: to the right for a gain, and to the left for a loss.
view Bar(share: F64) {
  <div class="track" aria-hidden="true">
    <div
      class="bar"
      class.loss={share < 0.0}
      style.width="{(share.abs() * 50.0).round_to(1)}%"
    ></div>
  </div>
}
