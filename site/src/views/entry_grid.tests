import test_tabs
import ../desk {
  Table, amount_reason, cell, column, desk_sheet, key_in, news, open_sheet, price_reason, put,
  saved_sheet, three_of_each,
}
import ./column_texts { columns_of }

with test_tabs

test "whatever a column refuses, typed or pasted, its reason gives a form that it takes" {
  set_time_limit(120s)
  (table, is_typed) = (each(Table.bonds, Table.payments, Table.holdings), each(true, false))
  tab = open_sheet(desk_sheet())

  for under in columns_of(table) {
    for bad in under.bad {
      put(tab, table, under.label, bad, is_typed)
      said = news(tab, table)
      expect said.contains("{under.label}: ") and said.contains(", such as ")
      tab.press("escape")

      for form in (said.cut_text(", such as ").1 else "").split_text(" or ") {
        put(tab, table, under.label, form, is_typed)
        expect tab.is_enabled("Undo")
        tab.click("Undo")
      }
    }
  }
}

test "a spreadsheet's long decimals are rounded, typed or pasted, and then judged by their range" {
  set_time_limit(120s)
  is_typed = each(true, false)
  tab = open_sheet(desk_sheet())

  for text in ["0.000000004", "999.999999996"] {
    put(tab, :bonds, "Price", text, is_typed)
    expect news(tab, :bonds).ends_with(price_reason) and tab.is_disabled("Undo")
    tab.press("escape")
  }

  for (text, kept) in [("101.84999999999999", "101.85"), ("99.123456785", "99.12345679")] {
    put(tab, :bonds, "Price", text, is_typed)
    expect saved_sheet(tab).bonds[0].price?.text() == kept
  }

  put(tab, :bonds, "Coupon", "4.123456789", is_typed)
  expect saved_sheet(tab).bonds[0].coupon?.text() == "4.12345679"

  for (text, shown) in [
    ("333333.333333333", "333,333.33"), ("-1,234.565", "−1,234.57"),
    ("1.234567891m", "1,234,567.89"),
  ] {
    put(tab, :payments, "Amount", text, is_typed)
    expect tab.texts(cell(:payments, 1, "Amount")) == [shown]
  }

  put(tab, :payments, "Amount", "0,250m", is_typed)
  expect news(tab, :payments).ends_with(amount_reason)
}

test "an entry that's begun before the button is up outlasts the mouse moving on" {
  tab = open_sheet(three_of_each())
  tab.point_at(cell(:bonds, 1, "Price"), 20.0, 16.0)
  tab.pointer_down()
  key_in(tab, "9")
  tab.point_at(cell(:bonds, 3, "Price"), 20.0, 16.0)
  tab.pointer_up()
  key_in(tab, "7\n")
  expect column(tab, :bonds, "Price")[..3] == ["97.0000", "101.8500", "99.5156"]
}
