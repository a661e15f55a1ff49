import test_tabs { css, open_tab }

with test_tabs

test "each town starts with three wells and three houses, none of which scores" {
  tab = open_tab("/")
  expect tab.count(css(".well.west")) == 3 and tab.count(css(".well.east")) == 3
  expect tab.count(css(".house")) == 6 and tab.count(css(".points")) == 0
}
