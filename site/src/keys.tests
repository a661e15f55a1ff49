import random
import test_tabs { BrowserTab, css, open_tab }
import ./player { headline, moves_left, open_game, plot, saved_game, tool_in_hand, total }
import ./rules/helpers

with test_tabs

fn press_all(tab: BrowserTab, pressed: Str) {
  for key in pressed.words() { tab.press(key) }
}

test "a whole bridge and a house can be built by keyboard" {
  tab = open_tab("/")
  tab.focus(css(".target[tabindex='0']"))
  press_all(tab, "enter right enter right enter enter")
  press_all(tab, "right right right enter left up enter left down enter up")
  expect headline(tab) == "Joins with a kink"
  press_all(tab, "enter h down space")
  expect tab.is_focused(plot("F6")) and total(tab) == "6"
  tab.press("ctrl+z")
  expect total(tab) == "4"
}

test "holding Enter doesn't skip the preview, and Escape gives it up" {
  tab = open_game("1.alone.sC5.sD5")
  tab.focus(plot("E5"))
  tab.key_down("enter")
  tab.key_repeat("enter")
  tab.key_up("enter")
  expect tab.count(css(".buoy")) == 3
  tab.press("escape")
  expect tab.count(css(".buoy")) == 0
  expect moves_left(tab) == ["22 moves left", "24 moves left"]
}

test "C and then Enter clears the house that has the focus" {
  tab = open_game(helpers.seven_houses)
  tab.focus(plot("E6"))
  press_all(tab, "c enter")
  expect saved_game(tab) == "{helpers.seven_houses}.xE6"
  expect tab.is_focused(plot("E6"))
}

// The focus is on E6, which scores 3, and the notebook describes G5.
fn pointing_away() -> BrowserTab {
  tab = open_game(helpers.seven_houses)
  tab.click(plot("E6"))
  tab.press("c")
  tab.hover(plot("G5"))
  expect tab.is_visible("Clearing this house gives up 2 points")
  tab
}

test "after pointing at another house, one press brings the notebook back and a second clears" {
  set_time_limit(120s)
  (tab, key) = (pointing_away(), each("enter", "space"))
  tab.press(key)
  expect total(tab) == "20" and moves_left(tab) == ["17 moves left", "18 moves left"]
  expect tab.is_visible("Clearing this house gives up 3 points")
  tab.press(key)
  expect saved_game(tab) == "{helpers.seven_houses}.xE6" and total(tab) == "18"
}

test "an arrow takes the notebook from a resting mouse, so one press then clears" {
  set_time_limit(120s)
  tab = pointing_away()
  press_all(tab, "left enter")
  expect saved_game(tab) == "{helpers.seven_houses}.xD6"
}

type Pointing = nowhere_new | at_the_focus | at_another | at_another_and_back | at_another_and_away

test "with any tool, a key's move is never on one plot while another is described" {
  set_time_limit(120s)
  (tool, letter) = each(("s", "s"), ("h", "h"), ("c", "x"))
  start = helpers.game_from(helpers.seven_houses)
  allowed =
    grid.all_plots.filter(it => start.after(helpers.move("{letter}{it.name()}")) is not none)
  tab = open_game(helpers.seven_houses)
  var rng = random.new(allowed.size)
  for pointing in Pointing.all {
    focused = allowed[rng.below(allowed.size)]
    others = grid.all_plots.filter(it => it != focused)
    (name, key) = (focused.name(), if rng.below(2) == 0 { "enter" } else { "space" })
    tab.focus("Undo")
    tab.press_in(plot(name), tool)
    if pointing is not :nowhere_new | :at_the_focus {
      tab.hover(plot(others[rng.below(others.size)].name()))
    }

    if pointing is :at_the_focus | :at_another_and_back { tab.hover(plot(name)) }
    if pointing == :at_another_and_away { tab.hover("Undo") }
    if pointing == :at_another {
      // Holding the key down isn't a second press.
      tab.key_down(key)
      tab.key_repeat(key)
      tab.key_up(key)
      expect saved_game(tab) == helpers.seven_houses and tab.is_focused(css(".target.current"))
    }

    tab.press(key)
    expect saved_game(tab) == "{helpers.seven_houses}.{letter}{name}"
    tab.press("ctrl+z")
  }
}

test "pointing at another plot delays the start of aiming by a press, but not the building" {
  tab = open_game("1.alone.sC5.sD5")
  key = each("enter", "space")
  tab.focus(plot("E5"))
  tab.hover(plot("D4"))
  tab.press(key)
  expect tab.count(css(".buoy")) == 0
  tab.press(key)
  tab.hover(plot("D6"))
  tab.press(key)
  expect saved_game(tab) == "1.alone.sC5.sD5.bE50"
}

test "Ctrl+C is left to the browser, and doesn't choose Clear" {
  tab = open_tab("/")
  tab.press_in(plot("E6"), "ctrl+c")
  expect tool_in_hand(tab) == ["Street"]
}

test "Enter and the arrows are left to the browser while Alt, Ctrl or Meta is held" {
  tab = open_game("1.alone")
  held = each("alt", "ctrl", "meta")
  tab.focus(plot("C5"))
  press_all(tab, "{held}+enter {held}+down")
  expect saved_game(tab) == "1.alone" and tab.is_focused(plot("C5"))
  tab.press("enter")
  expect saved_game(tab) == "1.alone.sC5"
}

test "the focus stops at the edge of the map" {
  tab = open_tab("/")
  tab.focus(plot("A1"))
  press_all(tab, "left up")
  expect tab.is_focused(plot("A1"))
}

test "holding Ctrl+Z takes back one move, and not the whole game" {
  tab = open_game("1.alone.sC5.sD5.bE50")
  tab.key_down("ctrl")
  tab.key_down("z")
  for _ in 0..5 { tab.key_repeat("z") }
  expect moves_left(tab) == ["22 moves left", "24 moves left"]
}

test "holding a key changes the game no more than pressing it does" {
  tab = open_game("1.alone.sH5.sC5.sD5")
  tab.focus(plot(each("D4", "E5")))
  chord = each(commands.map(command => command.keys.replace("mod", "ctrl")) + ["enter", "space"])
  held = chord.split('+').list()
  for key in held { tab.key_down(key) }
  after_one_press = saved_game(tab)
  for _ in 0..3 { tab.key_repeat(held[held.size - 1]) }
  expect saved_game(tab) == after_one_press
}
