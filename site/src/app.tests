import test_tabs { css, open_tab }
import ./player { click_plots, excuse, headline, moves_left, open_game, plot, saved_game, total }
import ./rules/helpers

with test_tabs

test "each town starts with three wells and three houses, none of which scores" {
  tab = open_tab("/")
  expect tab.count(css(".well.west")) == 3 and tab.count(css(".well.east")) == 3
  expect tab.count(css(".house")) == 6 and tab.count(css(".points")) == 0
}

test "the README's first bridge goes as it says" {
  tab = open_tab("/")
  expect [plot("B5"), plot("I5")].map(it => tab.name_of(it)) == ["B5, well", "I5, well"]
  click_plots(tab, "C5 D5 E5")
  expect headline(tab) == "Waits for a partner"
  tab.click("Build")
  click_plots(tab, "H5 G4 F5")
  expect headline(tab) == "Joins with a pavilion"
  tab.click("Swing upstream")
  expect headline(tab) == "Joins with a kink"
  tab.click("Build")
  expect total(tab) == "4" and tab.texts(css(".house .points")) == ["2", "2"]
  expect saved_game(tab) == "1.alone.sC5.sD5.bE50.sH5.sG4.bF513"
}

test "every grove is drawn, and nothing can be built on one" {
  tab = open_tab("/")
  expect tab.count(css("[data-grove]")) == 10
  expect tab.count(css("[data-grove=C6] .trunk")) == 3 and tab.name_of(plot("C6")) == "C6, trees"
  click_plots(tab, "C5")
  tab.click(each("Street", "House"))
  click_plots(tab, "C6")
  expect excuse(tab) == "There's something there already."
  expect moves_left(tab) == ["23 moves left", "24 moves left"]
}

test "each empty quay shows its height, by its own town's terraces" {
  tab = open_tab("/")
  heights = tab.texts(css(".height")).map(text => text.replace(" m", ""))
  expect heights[..9].join(" ") == "3.0 3.0 2.0 2.0 1.0 1.0 1.0 2.0 2.0"
  expect heights[9..].join(" ") == "2.8 2.8 2.1 2.1 1.3 1.3 2.1 2.1 2.8"
}

test "the list of joints gives the limits that the README does" {
  expect open_tab("/").texts(css(".limits span")).chunks(3).map(limits => limits.join(", ")) == [
    "gap ≤ 1.2 m, angle ≤ 25°, rise ≤ 0.4 m",
    "gap ≤ 2.5 m, angle ≤ 25°, rise 0.5–1.5 m",
    "gap ≤ 4.0 m, angle ≤ 50°, rise ≤ 0.8 m",
  ]
}

test "a street grows from a well, and spends one of its own town's moves" {
  tab = open_tab("/")
  expect tab.count(css(".dot[data-plot=D5]")) == 0
  click_plots(tab, "C5")
  expect tab.name_of(plot("C5")) == "C5, street"
  expect tab.count(css(".dot[data-plot=D5]")) == 1
  expect moves_left(tab) == ["23 moves left", "24 moves left"]
  expect (tab.attribute(css(".west .paving"), "d") else "").contains("M-339 348L-271 348")
}

test "a street in the middle of nowhere is refused, but a house may go there" {
  tab = open_tab("/")
  click_plots(tab, "D1")
  expect excuse(tab).starts_with("A street has to grow from a well")
  tab.click("House")
  expect excuse(tab) == ""
  click_plots(tab, "D1")
  expect tab.count(css(".house[data-plot=D1]")) == 1
  expect total(tab) == "0"
}

test "a double click builds once" {
  tab = open_tab("/")
  tab.double_click(plot("H5"))
  expect moves_left(tab) == ["24 moves left", "23 moves left"]
}

test "the rules open over the game, and its keys do nothing meanwhile" {
  tab = open_tab("/")
  click_plots(tab, "C5")
  tab.click("How to play")
  expect tab.is_visible("Two towns, 24 moves each")
  expect tab.has_text(css(".help"), "Click or tap another buoy to choose its aim")
  expect tab.has_text(css(".help"), "Meet the commissions.")
  expect tab.has_text(css(".help"), "Each pays 40 points once, half to each town")
  expect tab.has_text(css(".help"), "With Clear, click a house that has a red dot.")
  expect tab.has_text(css(".help"), "Clear houses")
  tab.press("ctrl+z")
  tab.click("Back to the river")
  expect not tab.is_visible("Two towns, 24 moves each")
  expect moves_left(tab) == ["23 moves left", "24 moves left"]
}

test "no run of random steps breaks a game with commissions" {
  set_time_limit(120s)
  tab = open_game(helpers.near_a_ring)
  tab.set_frame_rate(2)
  tab.run_random_steps(60)
}

test "no run of random steps breaks the page" {
  set_time_limit(120s)
  tab = open_game(each("1.alone", "1.alone.sC5.sD5.bE50.sH5.sG4.sG5.sD4.sD6"))
  tab.set_frame_rate(2)
  tab.run_random_steps(60)
}
