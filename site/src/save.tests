import test_tabs { BrowserTab, css, open_tab }
import ./player {
  click_plots, follow_link, keeps_text, make_moves, moves_left, open_game, plot, save_game,
  saved_game, total,
}
import ./rules/helpers { to_a_kink }

with test_tabs

test "a saved game that breaks the rules gives way to a new one" {
  tab = open_tab("/")
  save_game(tab, "1.alone.sC5")
  tab.reload()
  expect moves_left(tab) == ["23 moves left", "24 moves left"]
  save_game(tab, "1.alone.sC5.bE50")
  tab.reload()
  expect moves_left(tab) == ["24 moves left", "24 moves left"]
}

test "the game goes on when it can't be saved" {
  set_time_limit(120s)
  tab = if each(true, false) { open_tab("/") } else { open_game("1.alone.hA1") }
  tab.set_storage_full(true)
  make_moves(tab, to_a_kink)
  expect total(tab) == "4"
}

// A test can't kill its browser, so this takes what a crash would: the latest writes to :local.
test "a game outlasts a crash of the browser" {
  tab = open_tab("/")
  click_plots(tab, "C5")
  on_disk = tab.stored(:local, "game")
  click_plots(tab, "D5 H5")
  tab.store(:local, "game", on_disk, is_heard: false)
  tab.reload()
  expect moves_left(tab) == ["22 moves left", "23 moves left"]
}

test "a game that an earlier version saved carries on, and doesn't come back later" {
  tab = open_tab("/")
  save_game(tab, "1.alone.sC5", area: :local)
  tab.reload()
  click_plots(tab, "D5")
  expect moves_left(tab) == ["22 moves left", "24 moves left"]
  for _ in 0..2 { tab.click("Undo") }
  tab.reload()
  expect moves_left(tab) == ["24 moves left", "24 moves left"]
}

test "a tab that has slept through another's moves doesn't erase them" {
  tab = open_game("1.alone.sC5")
  save_game(tab, "1.alone.sC5.sD5.bE50", is_heard: false)
  click_plots(tab, "C2")
  expect saved_game(tab) == "1.alone.sC5.sD5.bE50"
  expect moves_left(tab) == ["21 moves left", "24 moves left"]
  click_plots(tab, "C2")
  expect saved_game(tab) == "1.alone.sC5.sD5.bE50.sC2"
}

type Change = street | house | half_bridge | undo | new_game | link

// Does all but the last step of a change to the game "sC5.sD5", and returns what's left to press.
fn prepare(tab: BrowserTab, change: Change) -> Text {
  match change {
    :house => tab.click("House")
    :half_bridge => tab.press_in(plot("E5"), "enter")
    :new_game => tab.click("New game")
    :link => follow_link(tab, "2.alone")
    :street | :undo => {}
  }

  match change {
    :street | :house => plot("D4")
    :half_bridge => "Build"
    :undo => "Undo"
    :new_game => "Start"
    :link => "Open it"
  }
}

test "a change is saved just if the game that it replaces is the one on the screen" {
  tab = open_game("1.alone.sC5.sD5")
  last_control = prepare(tab, each(Change.all))
  seen = "1.alone.sC5.sD5"
  newest = each(seen, "1.alone.sC5.sD5.sH5.sG4.bF513", "1.alone", "664.friend.sC5")
  save_game(tab, newest, is_heard: false)
  tab.press_in(last_control, "enter")
  expect (saved_game(tab) != newest) == (newest == seen)
  expect tab.has_text(css("main"), "changed in another tab") == (newest != seen)
}

test "a save that can't be opened isn't erased by the next move" {
  tab = open_tab("/")
  save_game(tab, "1.alone.sC5.bE50")
  tab.reload()
  click_plots(tab, "H5")
  expect saved_game(tab, key: "game.unread") == "1.alone.sC5.bE50"
}

test "whatever is saved either opens, or is reported and kept" {
  text = each(`"2.friend"`, `"1.alone.sD5"`, `"1000.alone"`, `"1.alone.tC5"`, `"1.alo`, "[1]")
  opens = text == `"2.friend"`
  tab = open_tab("/")
  tab.store(:unsent, "game", text)
  if each(true, false) { tab.reload() }
  expect tab.has_text(css("main"), "can't be opened") != opens

  tab.click("New game")
  tab.click("Start")
  expect not tab.has_text(css("main"), "can't be opened")
  expect keeps_text(tab, :unsent, Text(text)) != opens
}

test "an earlier version's save that can't be opened is reported and kept too" {
  tab = open_tab("/")
  save_game(tab, "1.alone.sD5", area: :local)
  tab.reload()
  expect tab.has_text(css("main"), "can't be opened")
  click_plots(tab, "C5")
  expect moves_left(tab) == ["23 moves left", "24 moves left"]
  expect saved_game(tab, area: :local) == "1.alone.sD5"
}
