import test_tabs { css, open_tab }

with test_tabs

test "on a river that has room for only two joints, the third isn't suggested" {
  tab = open_tab("/?game=406.alone.sD2.bE20.sH3.sG3.bF3-23.sD3.sD4.bE40.bF413")
  expect tab.texts(css(".tally")) == ["1 built", "1 built", "none built"]
  expect tab.texts(css(".advice")) == ["Put houses beside streets that lead to a bridge."]
}
