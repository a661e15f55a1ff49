import test_tabs { BrowserTab, css }
import ../player { open_game, plot }
import ../rules/helpers { all_linked }

with test_tabs

// What's drawn on a joint, by a part that only that thing has.
fn ornaments_on(tab: BrowserTab, joint: Str) -> List<Text> {
  parts = [("lamp", ".glow"), ("treads", ".treads"), ("roof", ".roof.west")]
  parts.flat_map(((name, part)) => List.filled(tab.count(css("{joint} {part}")), Text(name)))
}

test "a kink has the lamp, a stair the treads and a pavilion the roof, and none has another's" {
  tab = open_game(all_linked)
  expect ornaments_on(tab, ".bridge[data-plot=E5]") == ["lamp"]
  expect ornaments_on(tab, ".bridge[data-plot=E2]") == ["treads"]
  expect ornaments_on(tab, ".bridge[data-plot=E6]") == ["roof"]
}

test "each joint is drawn as its own kind, planned and then built, from either bank" {
  (written, quay, kind, ornament) = each(
    ("1.alone.sC5.sD5.bE50.sH5.sG5.sG6", "F6", "kink", "lamp"),
    ("1.alone.sH5.sG4.bF513.sC5.sD5", "E5", "kink", "lamp"),
    ("1.alone.sC2.sD2.bE20.sH3.sG3", "F3", "stair", "treads"),
    ("1.alone.sH3.sG3.bF3-23.sC2.sD2", "E2", "stair", "treads"),
    ("1.alone.sC5.sD5.bE50.sH5.sG4", "F5", "pavilion", "roof"),
    ("1.alone.sH5.sG4.bF525.sC5.sD5", "E5", "pavilion", "roof"),
  )
  tab = open_game(written)
  tab.press_in(plot(quay), "enter")
  expect tab.texts(css(".verdict")) == ["Joins with a {kind}"]
  expect ornaments_on(tab, ".planned .joint.{kind}") == [ornament]
  planned = tab.attribute(css(".planned .joint .boards"), "d")

  tab.press("enter")
  expect ornaments_on(tab, ".bridge .joint.{kind}") == [ornament]
  expect tab.attribute(css(".bridge .joint .boards"), "d") == planned
}
