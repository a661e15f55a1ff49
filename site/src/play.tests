import test_tabs { css, open_tab, wait }
import ./player { click_plots, make_moves, moves_left, total }
import ./rules/helpers { to_a_kink }

with test_tabs

test "a game outlasts a reload, and Undo still parts its bridge" {
  set_time_limit(120s)
  tab = open_tab("/")
  expect tab.is_disabled("Undo")
  make_moves(tab, to_a_kink)
  tab.reload()
  expect total(tab) == "4"
  tab.click("Undo")
  expect tab.count(css(".bridge")) == 0 and tab.count(css(".waiting")) == 1
  expect total(tab) == "0"
  expect moves_left(tab) == ["21 moves left", "22 moves left"]
}

test "an aim is dropped when its street is undone, in this tab or another" {
  set_time_limit(120s)
  tab = open_tab("/")
  click_plots(tab, "C5 D5 E5")
  other = open_tab("/")
  expect tab.count(css(".buoy")) == 3
  (if each(true, false) { tab } else { other }).click("Undo")
  wait(1s)
  expect tab.count(css(".buoy")) == 0
  expect moves_left(tab) == ["23 moves left", "24 moves left"]
}
