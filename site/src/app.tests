import test_tabs { css, open_tab }

with test_tabs

test "the map is drawn" {
  tab = open_tab("/")
  expect tab.count(css("canvas")) == 1
}
