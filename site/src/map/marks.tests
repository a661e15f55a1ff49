import test_tabs { css, wait }
import ../player { open_game, plot, plots_with, save_game, touch_screen }
import ../rules/helpers { one_city, trading_partners }

with test_tabs

// E2 and F4 are joined, and of the piers at E5 and F5, only F5's has a route across.
// A bridge's mark goes by its western quay.
const one_angler = "1c.alone.sC5.sD5.bE5-12.sH5.sG4.bF525.sC2.sD2.bE212.bF4-35"

fn entry(commission: Str) -> Text { css(".commission[data-commission={commission}]") }

test "pointing at a commission marks just what counts, until the pointer leaves" {
  set_time_limit(120s)
  tab = open_game(one_angler)
  expect plots_with(tab, ".mark") == ""
  tab.hover(entry("anglers_club"))
  expect plots_with(tab, ".mark") == "F5"
  tab.hover(entry("ring_road"))
  expect plots_with(tab, ".mark") == "E2"
  tab.hover("Undo")
  expect plots_with(tab, ".mark") == ""
}

test "the keyboard marks a commission, wherever the mouse is resting or goes" {
  set_time_limit(120s)
  tab = open_game(one_angler)
  tab.hover(entry("ring_road"))
  tab.focus(entry("anglers_club"))
  expect plots_with(tab, ".mark") == "F5"
  tab.hover("Undo")
  expect plots_with(tab, ".mark") == "F5"
  tab.press("ctrl+z")
  expect plots_with(tab, ".mark") == ""
}

test "a tap marks a commission until something else is tapped" {
  set_time_limit(120s)
  tab = open_game(one_angler, device: touch_screen(390, 800))
  tab.tap(entry("anglers_club"))
  expect plots_with(tab, ".mark") == "F5"
  tab.tap(plot("A2"))
  expect plots_with(tab, ".mark") == ""
}

test "a mark lies on the bridge, the pier or the house that it's for" {
  set_time_limit(120s)
  tab = open_game(one_city)
  for (commission, name, thing) in [
    ("ring_road", "E5", ".bridge[data-plot=E5] .boards"),
    ("anglers_club", "F7", ".pier[data-plot=F7] .boards"),
    ("old_town", "A5", ".house[data-plot=A5] .body .walls"),
  ] {
    tab.hover(entry(commission))
    mark = tab.bounding_box(css(".mark[data-plot={name}] .halo"))

    // A box leaves out the width of a line, so a level deck's has no height.
    for box in tab.bounding_boxes(css(thing)) {
      expect mark.x - 15.0 < box.x + box.width / 2.0 < mark.x + mark.width + 15.0
      expect mark.y - 15.0 < box.y + box.height / 2.0 < mark.y + mark.height + 15.0
    }
  }
}

test "the marks follow the time-lapse" {
  set_time_limit(120s)
  tab = open_game(trading_partners)
  tab.set_frame_rate(2)
  tab.click("Watch them grow")
  tab.hover(entry("matching_pair"))
  expect plots_with(tab, ".mark") == ""
  wait(300ms * 15 + 150ms)
  expect tab.count(css(".mark")) == 1
  wait(300ms)
  expect tab.count(css(".mark")) == 2
}

test "a commission's marks go with it when another tab changes the game" {
  tab = open_game(one_angler)
  tab.focus(entry("anglers_club"))
  expect plots_with(tab, ".mark") == "F5"
  save_game(tab, one_angler.replace("1c", "1"))
  wait(1s)
  expect tab.count(css(".commission")) == 0 and plots_with(tab, ".mark") == ""
}
