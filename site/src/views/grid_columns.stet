// A grid's columns. Each is described once, and what can be done in it follows from its kind.
import extra/data_table { Column, Width }

pub type Kind = typed | ticked | worked_out | remove

pub data GridColumn { kind: Kind, drawn: Column }

pub fn typed_column(field: Str, label: Str, width: Width, numeric: Bool = false) -> GridColumn {
  GridColumn { kind: :typed, drawn: unsorted(field, label, width, numeric, "typed") }
}

pub fn tick_column(field: Str, label: Str, width: Width) -> GridColumn {
  GridColumn { kind: :ticked, drawn: unsorted(field, label, width, false, "typed") }
}

pub fn worked_column(field: Str, label: Str, width: Width, numeric: Bool = true) -> GridColumn {
  GridColumn { kind: :worked_out, drawn: unsorted(field, label, width, numeric, "worked") }
}

pub fn remove_column() -> GridColumn {
  GridColumn { kind: :remove, drawn: data_table.actions_column("Remove", width: 48) }
}

// Rows stay in the order that they were typed, so that none moves from under the cursor.
fn unsorted(field: Str, label: Str, width: Width, numeric: Bool, class: HtmlName) -> Column {
  data_table.column(
    field,
    label,
    sortable: false,
    width: width,
    numeric: numeric,
    cell_class: class,
  )
}
