import random
import test_tabs { BrowserTab, css, open_tab, wait }
import ../player {
  click_plots, is_in_view, laptop, moves_left, open_game, overhang, plot, plot_selector, saved_game,
  touch_screen, window,
}

with test_tabs

fn plot_width(tab: BrowserTab) -> F64 {
  wait(1s)
  tab.bounding_box(plot("D4")).width
}

test "a real mouse builds on a zoomed map, but not by dragging it" {
  tab = open_tab("/")
  click_plots(tab, "C5")
  usual = plot_width(tab)
  tab.click("Zoom in")
  expect plot_width(tab) > 1.5 * usual

  tab.point_at(plot("D5"), 20.0, 20.0)
  tab.pointer_down()
  tab.point_at(plot("D5"), 70.0, 40.0)
  tab.pointer_up()
  expect moves_left(tab) == ["23 moves left", "24 moves left"]

  wait(1s)
  click_plots(tab, "D5 E5")
  tab.click("Aim 12° upstream")
  tab.click("Aim 12° upstream")
  expect tab.attribute(css(".waiting .boards"), "d") == "M-135 348L-17 323"
}

test "two quick presses on any control of the map don't zoom, by mouse or by finger" {
  tab = open_game("1.alone.sC5.sD5")
  usual = plot_width(tab)
  target = each(plot("D4"), plot("A5"), plot("E5"), "Aim straight across", "Aim 12° upstream")
  if target.starts_with("Aim") { click_plots(tab, "E5") }
  if each(true, false) {
    tab.double_click(target)
  } else {
    tab.tap(target)
    tab.tap(if tab.count(css(".pennant")) == 1 { css(".pennant") } else { target })
  }

  expect plot_width(tab) == usual
}

test "on a phone, the whole map and the Build button are on one screen" {
  phone = touch_screen(375, 667)
  tab = open_game("1.alone", device: phone)
  for name in ["C5", "D5", "E5"] { tab.tap(plot(name)) }
  expect not tab.overflows_horizontally(css("html"))
  for name in ["A1", "J1", "J9"] { expect is_in_view(tab, plot_selector(name), phone) }
  expect is_in_view(tab, ".controls .primary", phone) and tab.is_visible("Build")
  expect not tab.bounding_box("Zoom in").overlaps(tab.bounding_box(plot("H9")))
}

test "a double click on a buoy builds, and doesn't zoom" {
  tab = open_game("1.alone.sC5.sD5")
  usual = plot_width(tab)
  click_plots(tab, "E5")
  tab.double_click("Aim 12° downstream")
  expect tab.count(css(".waiting")) == 1 and plot_width(tab) == usual
}

test "a pinch and a drag aren't put back" {
  tab = open_tab("/")
  usual = plot_width(tab)
  map = css(".board svg[role=presentation]")
  tab.finger_down(map, -40.0, 300.0)
  tab.finger_down(map, 40.0, 300.0, finger: 2)
  tab.finger_move(map, 120.0, 300.0, finger: 2)
  for finger in 1..=2 { tab.finger_up(finger: finger) }
  expect plot_width(tab) > 1.5 * usual

  before = tab.bounding_box(plot("E5"))
  tab.point_at(plot("E5"), 20.0, 20.0)
  tab.pointer_down()
  tab.point_at(plot("E5"), 90.0, 20.0)
  tab.pointer_up()
  wait(1s)
  expect tab.bounding_box(plot("E5")).x > before.x + 50.0
}

test "on a zoomed map, the keyboard can see the plot that it would build on" {
  tab = open_tab("/")
  tab.press_in("Zoom in", "enter")
  tab.press("shift+tab")
  wait(1s)
  expect tab.is_focused(plot("C5")) and is_in_view(tab, ":focus", laptop)
}

test "the focus stays in sight and is what the notebook describes, in a window of any shape" {
  set_time_limit(120s)
  device = each(laptop, window(1900, 600), window(900, 1400))
  tab = open_game("1.alone", device: device)
  for _ in 0..2 { tab.press_in("Zoom in", "enter") }
  tab.press("shift+tab")
  wait(1s)
  expect is_in_view(tab, ":focus", device)

  // The mouse is left lying on the map, while the focus goes round its corners.
  tab.hover(plot("D5"))
  for (key, count) in [("up", 1), ("left", 2), ("up", 3), ("right", 9), ("down", 8), ("left", 9)] {
    for _ in 0..count { tab.press(key) }
    wait(1s)
    expect is_in_view(tab, ":focus", device) and tab.is_focused(css(".target.current"))
  }
}

test "Enter brings a zoomed map back to a plot that was dragged out of sight, and then builds" {
  set_time_limit(120s)
  tab = open_game("1.alone")
  tab.click("House")
  tab.click("Zoom in")
  wait(1s)

  // The plot that a drag starts on gets the focus.
  tab.hover(plot("G4"))
  tab.pointer_down()
  tab.point_at(css("main"), 1250.0, 400.0)
  tab.pointer_up()
  wait(1s)
  tab.hover(plot("D4"))
  wait(1s)
  expect tab.is_focused(plot("G4")) and not is_in_view(tab, plot_selector("G4"), laptop)

  tab.press("enter")
  wait(1s)
  expect is_in_view(tab, plot_selector("G4"), laptop) and saved_game(tab) == "1.alone"
  tab.press("enter")
  expect saved_game(tab) == "1.alone.hG4"
}

test "Enter brings the page back to a plot that was scrolled out of sight, and then builds" {
  set_time_limit(120s)
  short = window(844, 390)
  tab = open_game("1.alone", device: short)
  tab.press_in(plot("D1"), "h")
  tab.scroll_by(plot("D4"), 0.0, 200.0)
  wait(1s)
  tab.hover(plot("D8"))
  expect not is_in_view(tab, plot_selector("D1"), short, is_scrolled: true)

  tab.press("enter")
  wait(1s)
  expect is_in_view(tab, plot_selector("D1"), short, is_scrolled: true)
    and saved_game(tab) == "1.alone"
  tab.press("enter")
  expect saved_game(tab) == "1.alone.hD1"
}

test "on a phone that's held sideways, a tap on J9 builds there and doesn't zoom" {
  tab = open_game("2c.alone", device: touch_screen(915, 412))
  tab.tap("House")
  (usual, box) = (plot_width(tab), tab.bounding_box(plot("J9")))
  tab.finger_down(css("main"), box.x + box.width / 2.0, box.y + box.height / 2.0)
  tab.finger_up()
  expect saved_game(tab) == "2c.alone.hJ9" and plot_width(tab) == usual
}

test "in any window, no button covers any part of a plot, and the zoom buttons keep their size" {
  set_time_limit(120s)
  tab = open_game(each("2c.alone", "1.alone"))
  tab.set_frame_rate(2)

  // The layout changes between 896 and 897 pixels.
  var windows: List<(Int, Int)> = [
    (915, 412), (320, 320), (320, 568), (390, 800), (926, 428), (932, 430), (960, 540), (1024, 600),
    (1280, 800), (896, 320), (897, 320), (3000, 320), (320, 2000), (897, 2000),
  ]
  var rng = random.new(1)
  for _ in 0..40 { windows.push((320 + rng.below(1200), 320 + rng.below(700))) }

  for (width, height) in windows {
    tab.resize(width, height)
    wait(500ms)
    (plots, buttons) = (tab.bounding_boxes(css(".target")), tab.bounding_boxes(css("button")))
    board = tab.bounding_box(css(".board"))
    expect plots.size == 90 and plots.all(it => overhang(it, board) < 1.0)
    expect not buttons.any(button => plots.any(it => it.overlaps(button)))
    expect buttons.count(it => it.width == 32.0 and it.height == 32.0 and overhang(it, board) < 1.0)
      == 3
  }
}
