import random
import test_tabs { BrowserTab, css, open_tab, wait }
import ../player {
  Device, click_plots, copied_game, follow_link, is_in_view, make_moves, moves_left, open_game,
  saved_game, window,
}
import ../rules/game { Company }
import ../rules/helpers { all_but_the_last_move, random_game }
import ../rules/record

with test_tabs

test "friends take turns, and neither can build on the other's" {
  tab = open_tab("/")
  tab.click("New game")
  tab.click("With a friend")
  tab.type("River number", "1")
  tab.click("Start")
  expect tab.texts(css(".turn")) == ["Foursquare's turn: 3 moves"]
  click_plots(tab, "H5")
  expect tab.is_visible("It's the other town's turn.")
  make_moves(tab, "sC5.sD5.bE50.sH5.sG4")
  expect tab.texts(css(".turn")) == ["Hexley's turn: 1 move"]
}

test "a new game has the river that was asked for, and drops a half-made aim" {
  tab = open_tab("/")
  click_plots(tab, "C5 D5 E5")
  tab.click("New game")
  expect tab.is_visible("This will replace the game that you're playing.")
  tab.type("River number", "42")
  tab.click("Start")
  expect saved_game(tab) == "42c.alone"
  expect tab.count(css(".buoy")) == 0
}

test "there's no starting on a river that doesn't exist, and backing out keeps the game" {
  tab = open_tab("/")
  click_plots(tab, "C5")
  tab.click("New game")
  tab.type("River number", each("", "0", "1000", "Nile"))
  expect tab.is_disabled("Start")
  tab.click("Keep this game")
  expect moves_left(tab) == ["23 moves left", "24 moves left"]
}

const finished_warning = "This will replace your finished game. To keep it, copy its link first."

test "a finished game gets a warning, and backing out keeps all its moves" {
  tab = open_game("{all_but_the_last_move}.hJ9")
  saved = saved_game(tab)
  tab.click("New game")
  expect tab.is_visible(finished_warning)
  tab.click("Keep this game")
  expect moves_left(tab) == ["0 moves left", "0 moves left"]
  expect saved_game(tab) == saved
}

test "at any stage, New game and another game's link both warn just if there are moves to lose" {
  set_time_limit(120s)
  count = each(0, 1, 24, 47, 48)
  played = record.rewound(random_game(2, each(Company.all), 1), count)
  tab = open_game(record.write(played))
  tab.click("New game")
  expect tab.texts(css("dialog .warning")) == match count {
    0 => []
    48 => [finished_warning]
    else => ["This will replace the game that you're playing."]
  }

  tab.click("Keep this game")
  follow_link(tab, "3.alone")
  expect tab.is_visible("It will replace the game that you have here.") == (count > 0)
}

const smallest: Device = window(320, 320)

const small_windows: List<Device> = [
  window(844, 390),
  window(915, 412),
  window(640, 400),
  window(320, 568),
  smallest,
]

const begun = "1.alone.sC5.sD5.bE50"
const finished: Text = "{all_but_the_last_move}.hJ9"

fn expect_warning_and_focus_in_view(tab: BrowserTab, device: Device) {
  expect is_in_view(tab, ".warning", device)
  expect is_in_view(tab, ":is(button, input):focus", device, is_scrolled: true)
  expect not tab.bounding_box(css(".warning")).overlaps(tab.bounding_box(css(":focus")))
}

test "in a small window, the warning and the focus are in view whenever a game could be replaced" {
  set_time_limit(120s)
  device = each(small_windows)
  (written, warning) = each(
    (begun, "This will replace the game that you're playing."),
    (finished[..], finished_warning),
  )
  tab = open_game(written, device: device)
  tab.set_frame_rate(2)
  for is_ticked in [true, false] {
    tab.click("New game")
    wait(1s)
    expect tab.texts(css("dialog .warning")) == [warning]
    expect_warning_and_focus_in_view(tab, device)
    if not is_ticked { tab.click("With commissions") }
    for control in ["River number", "Start"] {
      tab.focus(control)
      expect_warning_and_focus_in_view(tab, device)
    }

    tab.click("Keep this game")
    expect saved_game(tab) == written
  }

  tab.click("New game")
  tab.type("River number", "7")
  expect_warning_and_focus_in_view(tab, device)
  tab.press("enter")
  expect saved_game(tab) == "7c.alone"
}

type Notice = toast | failed_save

test "in any window, nothing hides the warning or the focus, on any of the dialog's controls" {
  set_time_limit(120s)
  notice = each(Notice.all)
  var rng = random.new(Int(notice))
  tab = open_game(if notice == :toast { finished } else { begun }, device: smallest)
  tab.set_frame_rate(2)
  tab.set_storage_full(notice == :failed_save)
  tab.click(if notice == :toast { "Copy link" } else { "Undo" })
  tab.click("New game")
  wait(1s)
  for control in [
    "Alone", "With a friend", "River number", "Another", "With commissions", "Keep this game",
    "Start",
  ] {
    if control != "Alone" { tab.press("tab") }
    expect tab.is_focused(control)
    if control is "With a friend" | "Another" | "With commissions" { tab.press("space") }
    expect_warning_and_focus_in_view(tab, smallest)

    // The window grows until nothing scrolls, and then shrinks.
    for device in [window(320, 900), window(320 + rng.below(700), 320 + rng.below(200)), smallest] {
      tab.resize(device.width, device.height)
      wait(500ms)
      expect_warning_and_focus_in_view(tab, device)
    }
  }

  for pixels in [-900.0, 100.0, 900.0] {
    tab.scroll_by(css("dialog form"), 0.0, pixels)
    expect is_in_view(tab, ".warning", smallest)
  }
}

test "in a small window, there's no warning before the first move" {
  device = each(small_windows)
  tab = open_game("1.alone", device: device)
  tab.click("New game")
  expect tab.is_visible("A new river") and tab.count(css(".warning")) == 0
}

test "the dialog shows the commissions of the river that's typed in, while its box is ticked" {
  tab = open_tab("/")
  tab.click("New game")
  for (number, titles) in [
    ("1", "Ring road, Anglers' club, Old town"),
    ("14", "Edge of town, Fish market, Back lanes"),
    ("24", "Matching pair, Still water, Cosmopolitans"),
    ("1000", ""),
    ("999", "Matching pair, Anglers' club, Old town"),
    ("38", "Ring road, Anglers' club, Cosmopolitans"),
  ] {
    tab.type("River number", number)
    expect tab.texts(css(".offered dt")).join(", ") == titles
  }

  expect tab.texts(css(".offered dd")) == [
    "2 bridges whose quays are linked on each bank, by that bank's own streets",
    "3 piers whose quays have a route across",
    "14 houses that have borrowed all three features",
  ]

  tab.click("With commissions")
  expect tab.count(css(".offered")) == 0
}

test "the box decides whether a game has commissions, and is ticked whenever the dialog opens" {
  (players, company) = each(("Alone", "alone"), ("With a friend", "friend"))
  is_wanted = each(true, false)
  tab = open_tab("/")
  tab.click("New game")
  tab.click(players)
  tab.type("River number", "14")
  if not is_wanted { tab.click("With commissions") }
  tab.click("Start")
  expect copied_game(tab) == "{if is_wanted { "14c" } else { "14" }}.{company}"

  tab.click("New game")
  expect tab.is_checked("With commissions")
}
