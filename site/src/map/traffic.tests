import test_tabs { css, open_tab }
import ../player { make_moves, plot }

with test_tabs

test "traders set out, and a route is drawn, only once the bridge is finished" {
  tab = open_tab("/")
  make_moves(tab, "sC5.sD5.bE50.hD4.sH5.sG4")
  tab.hover(plot("D4"))
  expect tab.count(css(".trader")) == 0 and tab.count(css(".route")) == 0

  make_moves(tab, "bF525")
  tab.hover(plot("D4"))
  expect tab.count(css(".trader.west")) == 2 and tab.count(css(".trader.east")) == 1

  // It runs from the door by D5 and E5, over both tips, to F5.
  expect tab.attribute(css(".route"), "d")
    == "M-203 310.6L-203 348L-135 348L-17 348L17 375L135.1 320.3"
}

test "a trader turns each corner, and comes back the same way" {
  way = [Point {}, Point { x: 8 }, Point { x: 8, y: 4 }]
  expect pacing(way, each(10.0, 14.0, 34.0)) == Point { x: 8, y: 2 }
  expect pacing(way, 22.0) == Point { x: 2 }
}
