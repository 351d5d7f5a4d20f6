import test_tabs { css, open_tab }

test "the page has its title" with test_tabs {
  expect open_tab("/").texts(css("h1")) == ["Interest Curve Worksheet"]
}
