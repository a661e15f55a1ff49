import test_tabs { BrowserTab, css, open_tab }
import ../player {
  excuse, headline, make_moves, measurements, open_game, plot, saved_game, shares, total,
}
import ../rules/helpers { all_but_the_last_move, first_moves, to_a_kink, to_a_stair }

with test_tabs

fn notes_on(tab: BrowserTab, name: Str) -> List<Text> {
  tab.hover(plot(name))
  tab.texts(css(".inspection h3, .inspection li, .inspection p"))
}

test "the advice follows the player from the first street to the first bridge" {
  set_time_limit(120s)
  tab = open_tab("/")
  expect headline(tab) == "Head for the water"
  make_moves(tab, "sC2.sD2.bE20")
  expect headline(tab) == "Meet it halfway"
  make_moves(tab, "sH3.sG3.bF3-23")
  expect headline(tab) == "Joined with a stair!"
  expect measurements(tab) == ["1.0 m", "23°", "0.9 m"]
  expect notes_on(tab, "E2") == ["A bridge with a stair", "Gap 1.0 m, angle 23°, rise 0.9 m"]
  make_moves(tab, "hE1")
  expect tab.has_text(css(".advice"), "Building a kink or a pavilion adds 2 points")
}

test "a house's points are foretold, and then shown on it and in its town's share" {
  set_time_limit(120s)
  tab = open_tab("/")
  make_moves(tab, "{to_a_kink}.{to_a_stair}")
  tab.click("House")
  expect notes_on(tab, "E8")
    == ["A house here would score 0", "It has no continuous route across the river."]
  expect notes_on(tab, "D4") == [
    "A house here would score 4",
    "4 for reaching a kink and a stair",
    "Trade will mix its style further in 7 moves.",
  ]

  tab.click(plot("D4"))
  expect tab.texts(css(".house[data-plot=D4] .points")) == ["4"]
  expect shares(tab) == ["12 points", "8 points"]
  expect total(tab) == "20"
}

test "trade brings an awning, then a wing, then a roof, but not to a house that's cut off" {
  set_time_limit(120s)
  tab = open_game("1.alone.{to_a_kink}.hE4.hA1.hB1.hD1.hE1")
  expect notes_on(tab, "E4").last() == "Trade will mix its style further in 1 move."
  expect tab.count(css(".house[data-plot=E4] .east")) == 0

  make_moves(tab, "hA9")
  expect tab.count(css(".house[data-plot=E4] .awning.east")) == 1
  expect tab.count(css(".house[data-plot=E4] .wing")) == 0

  make_moves(tab, "hB9.hC9.hE9.hF1.hG1.hI1")
  expect tab.count(css(".house[data-plot=E4] .wing .walls.east")) == 1
  expect tab.count(css(".house[data-plot=E4] .body .roof.west")) == 1

  make_moves(tab, "hJ1.hF9.hG9.hH9.hJ9.hJ8")
  expect tab.count(css(".house[data-plot=E4] .body .roof.east")) == 1
  expect notes_on(tab, "E4")
    == ["This house scores 5", "2 for reaching a kink", "3 for Hexley's awning, wing and roof"]
  expect tab.count(css(".house[data-plot=E1] .east")) == 0
}

test "clicking a house describes it, with no complaint" {
  tab = open_game("1.alone.{to_a_kink}")
  tab.click(plot("A5"))
  expect tab.is_visible("This house scores 2") and excuse(tab) == ""
  tab.click(plot("B5"))
  expect excuse(tab) == "There's something there already."
}

test "a refused street changes nothing, and its excuse goes when the mouse moves on" {
  (written, name, reason) = each(
    (
      "1.alone.sC5.sD5.bE50",
      "E6",
      "A street has to come to a quay from inland, and not along the shore.",
    ),
    (
      "1.alone.sH2.sG1",
      "F1",
      "There's no room for a bridge here. It would crowd another, or leave the map.",
    ),
    (helpers.one_city, "A1", "The towns are finished."),
  )
  tab = open_game(written)
  tab.click(plot(name))
  expect excuse(tab) == reason
  tab.hover(plot("D6"))
  expect excuse(tab) == "" and saved_game(tab) == written
}

test "a half is described as waiting, and after a miss as a pier" {
  tab = open_game("1.alone.sC5.sD5.bE5-12.sH5.sG4")
  expect notes_on(tab, "E5")
    == ["Half a bridge", "If nothing meets it, it will end as a fishing pier."]
  make_moves(tab, "bF525")
  expect headline(tab) == "Gone fishing"
  expect notes_on(tab, "E5") == ["A fishing pier", "It leads nowhere, but the perch are biting."]
}

test "an aim that nothing could meet comes with a warning" {
  is_cut_off = each(false, true)
  tab = open_game(if is_cut_off { "1.alone.sC5.sD5.hF5.hF6" } else { "1.alone.sC5.sD5.hF5" })
  tab.click(plot("E5"))
  expect tab.has_text(css(".notebook"), "nothing can meet it") == is_cut_off
  expect tab.is_visible("The arrows show how Hexley could meet it.") != is_cut_off
}

test "a planned house isn't promised a feature that the game will end before" {
  // With five moves to go, a house on E6 can buy 20 goods, and an awning takes 24.
  tab = open_game(first_moves(all_but_the_last_move, 43))
  tab.click("House")
  expect notes_on(tab, "E6")
    == ["A house here would score 6", "6 for reaching a kink, a stair and a pavilion"]
}

test "a house is promised its first feature just if it has one by the end" {
  set_time_limit(120s)

  // These plots buy 4, 2 and 1 goods a move, and each is tried as time runs out for it.
  (name, last_chance) = each(("E6", 42), ("H9", 36), ("J6", 24))
  count = last_chance + each(0, 1)
  written = first_moves(all_but_the_last_move, count)
  tab = open_game(written)
  tab.press_in(plot(name), "h")
  is_promised = tab.has_text(css(".inspection"), "Trade will mix")
  tab.press("enter")
  expect tab.has_text(css(".inspection"), "Trade will mix") == is_promised

  ended = helpers.finished_with_houses(helpers.game_from("{written}.h{name}"))
  expect ended.houses.any(it => it.plot.name() == name and it.borrowed() > 0) == is_promised
  expect is_promised == (count == last_chance)
}
