import test_tabs { open_tab }
import ./desk { bonds, column }

with test_tabs

test "a first visit shows the example, with every bond repriced to its quote" {
  tab = open_tab("/")
  expect column(tab, bonds, 4).size == 13 and column(tab, bonds, 7) == column(tab, bonds, 4)
}
