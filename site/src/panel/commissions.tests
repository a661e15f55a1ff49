import test_tabs { BrowserTab, css, open_tab, wait }
import ../player {
  choose_aim, click_plots, follow_link, headline, is_in_view, laptop, make_moves, open_game, plot,
  progress_of, save_game, shares, total, window,
}
import ../rules/helpers { good_neighbors, near_a_ring, one_city, trading_partners }

with test_tabs

test "each commission is listed with what it takes, and never by a plot's name" {
  tab = open_game("14c.alone")
  expect tab.texts(css(".commission .title")) == ["Edge of town", "Fish market", "Back lanes"]
  expect tab.texts(css(".commission .description")) == [
    "1 bridge from either town's first or last quay",
    "5 houses that score, each touching some pier's quay",
    "8 houses that score, in the columns furthest from the water",
  ]
  expect progress_of(tab) == ["0 of 1", "0 of 5", "0 of 8"]
}

test "a game without the c shows no commissions, and nor does a first visit" {
  tab = if each(true, false) { open_tab("/") } else { open_game("14.alone") }
  expect tab.count(css(".commissions")) == 0
}

test "a reload keeps progress and points, and Undo takes them back" {
  set_time_limit(120s)
  tab = open_game("{near_a_ring}.bF613")
  tab.reload()
  expect progress_of(tab) == ["Met", "0 of 3", "0 of 6"] and total(tab) == "48"
  expect shares(tab) == ["24 points", "24 points"]
  tab.click("Undo")
  expect progress_of(tab) == ["1 of 2", "0 of 3", "0 of 6"] and total(tab) == "4"
}

fn promises(tab: BrowserTab) -> List<Text> { tab.texts(css(".notebook .meets")) }

// The toasts, oldest first, without the buttons that dismiss them.
fn announcements(tab: BrowserTab) -> List<Text> {
  tab.texts(css(".toast")).reversed().map(it => it.replace(" ×", ""))
}

test "an aim that would meet a commission says so, and building it announces that once" {
  set_time_limit(120s)
  tab = open_game(near_a_ring)
  tab.hover(plot("F6"))
  expect promises(tab) == []
  click_plots(tab, "F6")
  choose_aim(tab, "25° downstream")
  expect promises(tab) == []
  choose_aim(tab, "13° downstream")
  expect promises(tab) == ["Meets Ring road: 40 points"] and announcements(tab) == []

  other = open_tab("/")
  tab.click("Build")
  expect announcements(tab) == ["Ring road is met: 40 points!"] and promises(tab) == []
  expect total(tab) == "48" and total(other) == "48" and announcements(other) == []

  // It isn't promised or announced again.
  wait(6s)
  tab.hover(plot("D4"))
  expect promises(tab) == []
  click_plots(tab, "D4")
  expect announcements(tab) == []
}

test "a street that would meet a commission says so, and a house on the same plot doesn't" {
  set_time_limit(120s)
  tab = open_game(helpers.first_moves(one_city, 43))
  tab.focus(plot("B4"))
  expect promises(tab) == ["Meets Ring road: 40 points"]
  tab.press("h")
  expect promises(tab) == []
}

test "the last move can meet two commissions, by its trade and by the halves that it makes piers" {
  set_time_limit(120s)
  tab = open_game(helpers.first_moves(one_city, 47))
  expect progress_of(tab) == ["Met", "0 of 3", "5 of 6"] and total(tab) == "269"
  tab.click("House")
  tab.hover(plot(each("C8", "F1")))
  expect promises(tab) == []
  tab.hover(plot("C9"))
  expect promises(tab) == ["Meets Anglers' club: 40 points", "Meets Old town: 40 points"]
  click_plots(tab, "C9")
  expect announcements(tab) == ["Anglers' club is met: 40 points!", "Old town is met: 40 points!"]
  expect total(tab) == "360" and headline(tab) == "One city"
}

test "a link, a reload and Undo announce nothing" {
  set_time_limit(120s)
  tab = open_game(near_a_ring)
  follow_link(tab, "{near_a_ring}.bF613.hA1")
  expect total(tab) == "48" and announcements(tab) == []
  tab.reload()
  expect total(tab) == "48" and announcements(tab) == []
  for left in ["48", "4"] {
    tab.click("Undo")
    expect total(tab) == left and announcements(tab) == []
  }
}

test "a move that isn't made, because another tab has changed the game, announces no commission" {
  set_time_limit(120s)
  tab = open_game(near_a_ring)
  tab.press_in(plot("F6"), "enter")
  expect promises(tab) == ["Meets Ring road: 40 points"]
  save_game(tab, "{near_a_ring}.{each("hF6", "bF613")}", is_heard: false)
  tab.press("enter")
  expect announcements(tab) == ["The game has changed in another tab. Have a look, and try again."]
}

test "a game without commissions promises and announces none" {
  tab = open_game(near_a_ring.replace("1c", "1"))
  tab.press_in(plot("F6"), "enter")
  expect headline(tab) == "Joins with a pavilion" and promises(tab) == []
  tab.press("enter")
  expect total(tab) == "8" and announcements(tab) == []
}

test "piers count for the anglers as routes reach them" {
  set_time_limit(120s)
  tab = open_game("1c.alone.sC5.sD5.bE5-12.sH5.sG4.bF525")
  expect tab.count(css(".pier")) == 2 and progress_of(tab)[1] == "0 of 3" and total(tab) == "0"
  make_moves(tab, "sC2.sD2.bE212.bF4-35")
  expect progress_of(tab)[1] == "1 of 3"
  make_moves(tab, "sB3.sB4")
  expect progress_of(tab)[1] == "2 of 3" and total(tab) == "6"
}

test "friends' progress is shown as it stands, up to each goal" {
  (count, expected) = each(
    (39, "0 of 1, 0 of 5, 0 of 8"),
    (40, "Met, 0 of 5, 7 of 8"),
    (42, "Met, 0 of 5, Met"),
    (47, "Met, 0 of 5, Met"),
    (48, "Met, Met, Met"),
  )
  expect progress_of(open_game(helpers.first_moves(good_neighbors, count))).join(", ") == expected
}

test "the time-lapse shows progress and points as they stood at each move" {
  set_time_limit(120s)
  tab = open_game(trading_partners)
  tab.set_frame_rate(2)
  tab.click("Watch them grow")
  expect progress_of(tab) == ["0 of 2", "0 of 2", "0 of 14"] and total(tab) == "0"

  // Each move is on show for 300 ms.
  wait(300ms * 15 + 150ms)
  expect progress_of(tab)[0] == "1 of 2"
  wait(300ms)
  expect progress_of(tab)[0] == "Met" and total(tab) == "53"
  wait(300ms * 31)
  expect progress_of(tab) == ["Met", "0 of 2", "12 of 14"] and total(tab) == "179"
  wait(300ms)
  expect progress_of(tab) == ["Met", "Met", "Met"] and total(tab) == "261"
  expect headline(tab) == "Trading partners"
}

test "at 1280 by 800, all that an aim needs is in view, alone or with a friend" {
  set_time_limit(120s)
  tab = open_game(
    each(near_a_ring, near_a_ring.replace("alone", "friend").replace("sG5", "sD4.sG5"))
  )
  click_plots(tab, "F6")
  choose_aim(tab, each("13° downstream", "25° downstream"))
  needed = ".total, .commission, .measurements, .controls .primary, .limits"
  boxes = tab.bounding_boxes(css(needed))
  expect boxes.size == 9 and is_in_view(tab, needed, laptop)
  for i, box in boxes {
    expect not boxes[..i].any(other => other.overlaps(box))
      and not box.overlaps(tab.bounding_box(css(".board")))
  }
}

test "on a phone, commissions don't move or shrink the map or the tools, or scroll sideways" {
  set_time_limit(120s)
  tab = open_game("1.alone", device: window(390, 800))
  usual = tab.bounding_boxes(css(".board, #map, .tools"))
  (board, tools) = (tab.bounding_box(css(".board")), tab.bounding_box(css(".tools")))
  expect board.width == 390.0 and board.height > 352.0
  expect 0.0 < tools.y - (board.y + board.height) < 10.0

  follow_link(tab, near_a_ring)
  click_plots(tab, "F6")
  expect tab.count(css(".commission")) == 3
  expect tab.bounding_boxes(css(".board, #map, .tools")) == usual
  expect not tab.overflows_horizontally(css("html"))
}
