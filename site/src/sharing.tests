import test_tabs { BrowserTab, TabStorageArea, css, open_tab, wait }
import ./player {
  copied_game, follow_link, is_in_view, keeps_text, laptop, make_moves, moves_left, open_game, plot,
  save_game, saved_game, total, window,
}

with test_tabs

test "two friends can play by sending links back and forth" {
  set_time_limit(120s)
  ours = open_game("1.friend")
  make_moves(ours, "sC5.sD5.bE50")
  theirs = open_game(copied_game(ours), browser: "friend")
  expect theirs.texts(css(".turn")) == ["Hexley's turn: 3 moves"]
  make_moves(theirs, "sH5.sG4.bF513")
  follow_link(ours, copied_game(theirs))
  expect total(ours) == "4"
}

type RefusingClipboard {}

RefusingClipboard is LinkClipboard {
  fn write(self, _link: Str) -> LinkClipboard.write { :refused }
}

test "if the browser won't copy the link, a toast gives all of it, and stays"
    with LinkClipboard = RefusingClipboard {} {
  tab = open_game("1.alone.sC5")
  tab.click("Copy link")
  wait(1m)
  expect tab.texts(css(".toast"))
    == ["This browser wouldn't copy the link. It's https://page.test/?game=1.alone.sC5 ×"]
}

test "a reload doesn't go back to the link's game" {
  tab = open_game("1.alone.sC5")
  make_moves(tab, "sD5")
  tab.reload()
  expect not tab.is_visible("Open it")
  expect moves_left(tab) == ["22 moves left", "24 moves left"]
}

test "a link asks before it replaces a different game" {
  tab = open_game("1.alone.sC5")
  follow_link(tab, "1.alone.sH5")
  tab.click("Keep mine")
  expect moves_left(tab) == ["23 moves left", "24 moves left"]
  follow_link(tab, "1.alone.sH5")
  tab.click("Open it")
  expect moves_left(tab) == ["24 moves left", "23 moves left"]
}

test "a broken link says so, and leaves the game alone" {
  tab = open_game("1.alone.sC5")
  follow_link(tab, "1.alone.bE50")
  expect tab.is_visible("That link doesn't hold a game that can be played.")
  expect moves_left(tab) == ["23 moves left", "24 moves left"]
}

test "a link that clears what can't be cleared is refused" {
  tab = open_game("1.alone.sC5")
  follow_link(tab, each("1.alone.xA5", "1.alone.sC5.xC5", "1.friend.hC5.hC4.xC5.xC4"))
  expect tab.is_visible("That link doesn't hold a game that can be played.")
  expect saved_game(tab) == "1.alone.sC5"
}

// The other tests of the land run as native code, and this one runs the page's own JavaScript.
test "a link to a river that once had no place for a kink can hold one" {
  tab = open_game("664.alone.sC5.sD5.bE512.sG7.bF7-35")
  expect tab.texts(css(".tally")) == ["1 built", "none built", "none built"]
}

test "a link to a river that once had no room for all three joints can hold them" {
  tab = open_game(
    "63.alone.sC3.sC4.sD4.bE40.sH5.sG5.bF5-23.sB6.sC6.sD6.bE612.sG8.bF8-35.sC5.sD5.bE512.bF613"
  )
  expect total(tab) == "24"
  for (west, east, kind) in [
    ("E4", "F5", "kink"), ("E6", "F8", "stair"), ("E5", "F6", "pavilion"),
  ] {
    expect tab.count(css(".bridge[data-plot={west}] .joint.{kind}")) == 1
    tab.focus(plot(east))
    expect tab.texts(css(".inspection h3")) == ["A bridge with a {kind}"]
  }
}

test "a link asks first if it's an older copy of this game, or the same moves on another river" {
  tab = open_game("1.alone.sC5.sD5")
  follow_link(tab, each("1.alone.sC5", "664.alone.sC5.sD5"))
  tab.click("Keep mine")
  expect saved_game(tab) == "1.alone.sC5.sD5"
}

test "a link asks first if it would turn a game between friends into one played alone" {
  tab = open_game("1.friend.sC5")
  follow_link(tab, "1.alone.sC5.sH5")
  expect saved_game(tab) == "1.friend.sC5" and tab.is_visible("Keep mine")
}

test "a link asks first if it would add commissions to the game, or take them away" {
  (ours, theirs) = each(("1", "1c"), ("1c", "1"))
  tab = open_game("{ours}.alone.sC5")
  follow_link(tab, "{theirs}.alone.sC5.sD5")
  expect saved_game(tab) == "{ours}.alone.sC5"
  tab.click("Open it")
  expect copied_game(tab) == "{theirs}.alone.sC5.sD5"
}

test "a link whose c is misplaced is refused" {
  tab = open_game("1.alone.sC5")
  follow_link(tab, "{each("1cc", "c1", "1C", "1000c")}.alone.sC5.sD5")
  expect tab.is_visible("That link doesn't hold a game that can be played.")
  expect saved_game(tab) == "1.alone.sC5"
}

const damaged = "1.alone.sC5.zZ9"

fn reports_a_copy(tab: BrowserTab) -> Bool {
  tab.has_text(css("main"), "Your last game can't be opened")
    and tab.has_text(css("main"), "a copy")
}

test "a link that replaces a save that can't be opened says so, until a reload" {
  tab = open_tab("/")
  save_game(tab, damaged)
  follow_link(tab, "2.alone.hA1")
  expect saved_game(tab) == "2.alone.hA1" and tab.count(css(".house[data-plot=A1]")) == 1
  expect reports_a_copy(tab)
  wait(1m)
  expect reports_a_copy(tab) and saved_game(tab, key: "game.unread") == damaged

  tab.reload()
  expect tab.count(css(".house[data-plot=A1]")) == 1 and not tab.has_text(css("main"), "be opened")
}

test "if a link can't be saved over a save that can't be opened, just the notebook reports it" {
  tab = open_tab("/")
  save_game(tab, damaged)
  tab.set_storage_full(true)
  follow_link(tab, "2.alone.hA1")
  expect copied_game(tab) == "2.alone.hA1" and tab.count(css(".house[data-plot=A1]")) == 1
  expect tab.texts(css(".notebook .alert"))
    == ["Your last game can't be opened, so this is another. The browser will keep a copy."]
  expect tab.count(css("header .alert")) == 0 and saved_game(tab) == damaged
}

test "however the page is opened, it reports a save just if that can't be opened, and keeps it" {
  set_time_limit(120s)
  (area, text, opens) = each<(TabStorageArea, Text?, Bool)>(
    (:unsent, none, true),
    (:unsent, some(`"3.friend"`), true),
    (:unsent, some(`"1.alone.sC5.zZ9"`), false),
    (:unsent, some(`"1.alo`), false),
    (:local, some(`"1.alone.sD5"`), false),
  )

  // These are no link, a link, one to the game that stands in for a bad save, and a broken one.
  address = each("/", "/?game=2.alone.hA1", "/?game=1.alone", "/?game=1.alone.bE50")
  tab = open_tab("/")
  tab.store(area, "game", text)
  tab.visit(address)
  wait(1m)
  expect tab.count(css("p"), showing: "can't be opened") == (if opens { 0 } else { 1 })
  expect reports_a_copy(tab) != opens and not tab.is_visible("Open it")
  expect opens or keeps_text(tab, area, text)
  if address is "/?game=2.alone.hA1" | "/?game=1.alone" {
    tab.reload()
    expect saved_game(tab) == address.cut('=').1 and not reports_a_copy(tab)
  }
}

type Deed = look_about | dismiss | build | undo | new_game | build_in_another_tab

test "a link's notice stays until it's dismissed or the game changes, and doesn't come back" {
  set_time_limit(120s)
  tab = open_tab("/")
  save_game(tab, damaged)
  follow_link(tab, "1.alone.sC5.sD5")
  expect reports_a_copy(tab)
  deed = each(Deed.all)
  match deed {
    :look_about => {
      for name in ["A9", "E5"] { tab.press_in(plot(name), "enter") }
      for control in ["Cancel", "House", "New game", "Keep this game"] { tab.click(control) }
    }
    :dismiss => tab.click("Dismiss")
    :build => {
      tab.press_in(plot("D4"), "enter")
      tab.click("Undo")
    }
    :undo => tab.click("Undo")
    :new_game => for control in ["New game", "Start"] { tab.click(control) }
    :build_in_another_tab => open_tab("/").press_in(plot("D4"), "enter")
  }

  wait(1s)
  expect reports_a_copy(tab) == (deed == :look_about)
  expect saved_game(tab, key: "game.unread") == damaged
}

test "a link's notice stays when another save that can't be opened is reported" {
  tab = open_tab("/")
  save_game(tab, damaged)
  follow_link(tab, "2.alone.hA1")
  save_game(tab, "2.alone.hA1.zZ9")
  wait(1s)
  expect tab.count(css("header .alert")) == 1 and tab.count(css(".notebook .alert")) == 1
}

test "a link's notice is in view in any window, and the map doesn't move when it goes" {
  set_time_limit(120s)
  device = each(window(320, 320), window(844, 390), window(915, 412), laptop)
  tab = open_game("1.alone", device: device)
  save_game(tab, damaged)
  follow_link(tab, "2.alone.hA1")
  notice = "header .alert :is(p, button)"
  expect tab.texts(css(notice))
    == ["Your last game can't be opened. The browser has kept a copy.", "Dismiss"]
  expect is_in_view(tab, notice, device)
  usual = tab.bounding_boxes(css(".board, .total"))
  for box in tab.bounding_boxes(css(notice)) { expect not usual.any(it => it.overlaps(box)) }

  tab.click("Dismiss")
  expect tab.bounding_boxes(css(".board, .total")) == usual
}
