import test_tabs { BrowserTab, css, wait }
import ../player {
  click_plots, copied_game, excuse, headline, laptop, make_moves, moves_left, open_game, plot,
  plots_with, progress_of, shares, tool_in_hand, total, window,
}
import ../rules/helpers { house_in_the_way, one_city, seven_houses }

with test_tabs

fn has_house(tab: BrowserTab, name: Str) -> Bool { tab.count(css(".house[data-plot={name}]")) == 1 }
fn note(tab: BrowserTab) -> Text { tab.texts(css(".inspection h3")).join("") }

test "Clear pulls down a built house, a reload keeps that, and Undo brings it back as it was" {
  set_time_limit(120s)
  tab = open_game(seven_houses)
  tab.click("Clear")
  expect total(tab) == "20" and shares(tab) == ["12 points", "8 points"]
  expect plots_with(tab, ".dot") == "D4 D6 E4 E6 F4 F6 G5"
  tab.hover(plot("E6"))
  expect note(tab) == "Clearing this house gives up 3 points" and tab.count(css(".lane")) == 0
  click_plots(tab, "E6")
  expect plots_with(tab, ".dot") == "D4 D6 E4 F4 F6 G5" and excuse(tab) == ""

  if each(false, true) { tab.reload() }
  expect total(tab) == "18" and shares(tab) == ["9 points", "9 points"]
  expect moves_left(tab) == ["16 moves left", "18 moves left"]
  expect not has_house(tab, "E6") and tab.name_of(plot("E6")) == "E6, empty quay"
  expect tab.count(css(".house[data-plot=F4] .awning.west")) == 1
  expect copied_game(tab) == "{seven_houses}.xE6"

  tab.click("Undo")
  expect total(tab) == "20" and shares(tab) == ["12 points", "8 points"]
  expect tab.texts(css(".house[data-plot=E6] .points")) == ["3"]
  expect tab.count(css(".house[data-plot=E6] .awning.east")) == 1
}

test "the tool stays in hand after Undo and after backing out of New game, but not in a new game" {
  tab = open_game(seven_houses)
  for control in ["Clear", "Undo"] { tab.click(control) }
  expect tool_in_hand(tab) == ["Clear"] and total(tab) == "17"
  for control in ["New game", "Keep this game"] { tab.click(control) }
  expect tool_in_hand(tab) == ["Clear"]
  for control in ["New game", "Start"] { tab.click(control) }
  expect tool_in_hand(tab) == ["Street"]
}

test "a house that's built on a cleared plot has none of the old one's features" {
  set_time_limit(120s)
  tab = open_game(seven_houses)
  make_moves(tab, "xE6.hE6")
  expect tab.texts(css(".house[data-plot=E6] .points")) == ["2"]
  expect tab.count(css(".house[data-plot=E6] .awning")) == 0
  expect total(tab) == "21" and shares(tab) == ["11 points", "10 points"]
  expect moves_left(tab) == ["15 moves left", "18 moves left"]
}

test "only Clear removes a house that's in the way, and a bridge can then start there" {
  set_time_limit(120s)
  tab = open_game(house_in_the_way)
  for tool in ["Street", "House"] {
    tab.click(tool)
    click_plots(tab, "E6")
    expect note(tab) == "This house scores 2" and excuse(tab) == ""
    expect total(tab) == "6" and shares(tab) == ["4 points", "2 points"]
  }

  make_moves(tab, "xE6")
  expect total(tab) == "4" and shares(tab) == ["2 points", "2 points"]
  make_moves(tab, "bE6-12.bF613")
  expect headline(tab) == "Joined with a pavilion!" and progress_of(tab)[0] == "Met"
  expect total(tab) == "48" and shares(tab) == ["24 points", "24 points"]
  expect moves_left(tab) == ["17 moves left", "19 moves left"]
}

test "the notebook says why a plot can't be cleared, and nothing changes" {
  set_time_limit(120s)
  tab = open_game(seven_houses)
  tab.click("Clear")
  click_plots(tab, "A5")
  expect excuse(tab)
    == "The starting houses are here to stay. Only one that a player built can be cleared."
  expect note(tab) == "This house scores 2"
  for name in ["B5", "C5", "E5", "C6", "A1"] {
    click_plots(tab, name)
    expect excuse(tab) == "There's no house here, and only a house can be cleared."
  }

  expect total(tab) == "20" and shares(tab) == ["12 points", "8 points"]
  expect moves_left(tab) == ["17 moves left", "18 moves left"]
}

test "between friends, clearing is a move of the turn" {
  set_time_limit(120s)
  tab = open_game("1.friend.hC5.hC4")
  tab.click("Clear")
  tab.hover(plot("C5"))
  expect note(tab) == "Clearing this house gives up 0 points"
  click_plots(tab, "C5")
  expect tab.texts(css(".turn")) == ["Hexley's turn: 3 moves"] and plots_with(tab, ".dot") == ""
  click_plots(tab, "C4")
  expect excuse(tab) == "It's the other town's turn." and has_house(tab, "C4")
  expect moves_left(tab) == ["21 moves left", "24 moves left"]
}

test "clearing can be the last move, and the time-lapse shows the house come and go" {
  set_time_limit(120s)
  tab = open_game(helpers.first_moves(one_city.replace("1c.", "1."), 47))
  tab.set_frame_rate(2)
  tab.click("Clear")
  click_plots(tab, "H7")
  expect excuse(tab) == "This town has used all its moves." and total(tab) == "229"
  click_plots(tab, "E7")
  expect total(tab) == "225" and shares(tab) == ["114 points", "111 points"]
  expect headline(tab) == "Twin towns"
  expect tab.texts(css(".ending li")) == [
    "3 bridges and 3 fishing piers",
    "28 of 28 houses with a route across",
    "26 in a mixture of styles",
  ]

  // Each move is on show for 300 ms.
  tab.click("Watch them grow")
  wait(150ms)
  for count in 0..=48 {
    expect has_house(tab, "E7") == (13 <= count <= 47)
    wait(300ms)
  }
}

test "a house that a met commission needs has no dot, and the notebook names the commission" {
  set_time_limit(120s)
  tab = open_game("{helpers.eight_in_back_lanes}.hE1")
  tab.click("Clear")
  expect plots_with(tab, ".dot") == "E1"
  click_plots(tab, "J8")
  expect excuse(tab) == "Back lanes is met, and has to stay met. It needs this house."
  expect note(tab).starts_with("This house scores")
  expect has_house(tab, "J8") and progress_of(tab)[2] == "Met"
}

test "a clearing that meets commissions says so first, and then announces them" {
  set_time_limit(120s)
  tab = open_game(helpers.first_moves(one_city, 47))
  tab.click("Clear")
  tab.hover(plot("E7"))
  expect tab.texts(css(".meets")) == ["Meets Anglers' club: 40 points", "Meets Old town: 40 points"]
  click_plots(tab, "E7")
  expect tab.texts(css(".toast"))
    == ["Old town is met: 40 points! ×", "Anglers' club is met: 40 points! ×"]
  expect total(tab) == "345" and shares(tab) == ["174 points", "171 points"]
}

test "the tools and Undo sit in one row with their whole labels, in a wide window or on a phone" {
  set_time_limit(120s)
  tab = open_game(seven_houses, device: each(laptop, window(390, 800)))
  expect tab.texts(css(".tools button")) == ["Street", "House", "Clear", "Undo"]
  (row, buttons) = (tab.bounding_box(css(".tools")), tab.bounding_boxes(css(".tools button")))
  expect buttons.all(box => box.y == row.y and box.height == 44.0)
  for target in [css("html"), css(".tools"), "Street", "House", "Clear", "Undo"] {
    expect not tab.overflows_horizontally(target)
  }
}
