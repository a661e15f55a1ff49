import random
import test_tabs { BrowserTab, css, open_tab, wait }
import ../player {
  click_plots, headline, laptop, make_moves, measurements, moves_left, open_game, plot, saved_game,
  total, touch_screen, window,
}
import ../rules/geometry { Point }
import ../rules/helpers
import ../rules/joint { Joint }

with test_tabs

test "a street that reaches the water starts half a bridge" {
  tab = open_tab("/")
  click_plots(tab, "C5 D5 E5")
  expect headline(tab) == "Waits for a partner"
  expect tab.texts(css(".bearing")) == ["It heads straight across, 1.0 m above the water."]
  tab.click("Swing downstream")
  tab.click("Build")
  expect tab.attribute(css(".waiting .boards"), "d") == "M-135 348L-17 373"
  expect moves_left(tab) == ["21 moves left", "24 moves left"]
}

test "swinging changes the measurements, and the joint that's built is the one previewed" {
  tab = open_tab("/")
  make_moves(tab, "sC5.sD5.bE50.sH5.sG4")
  click_plots(tab, "F5")

  // F5 is 32.0 m downstream and 11.8 m from its tip, and 32.0 + 11.8 tan 25° is 37.5, against 34.8.
  expect headline(tab) == "Joins with a pavilion"
  expect measurements(tab) == ["2.7 m", "25°", "0.3 m"]
  expect tab.count(css(".planned .joint.pavilion")) == 1

  tab.click("Swing upstream")
  expect headline(tab) == "Joins with a kink"
  expect measurements(tab) == ["0.0 m", "13°", "0.3 m"]
  planned = tab.attribute(css(".planned .kink .boards"), "d")

  tab.click("Build")
  expect tab.attribute(css(".bridge .kink .boards"), "d") == planned
  expect tab.count(css(".waiting")) == 0 and tab.count(css(".buoy")) == 0
  expect total(tab) == "4"
}

test "a hopeless miss is announced, and leaves two piers and no points" {
  tab = open_tab("/")
  make_moves(tab, "sC5.sD5.bE5-12.sH5.sG4")
  click_plots(tab, "F5")
  tab.click("Swing downstream")
  expect headline(tab) == "A hopeless miss"
  expect measurements(tab) == ["5.2 m", "13°", "0.3 m"]
  tab.click("Build")
  expect tab.count(css(".pier")) == 2 and tab.count(css(".bridge")) == 0
  expect total(tab) == "0"

  // A pier stops well short of where its tip was, at (-17, 323), so it can't pass for a bridge.
  expect tab.attribute(css(".pier[data-plot=E5] .boards"), "d") == "M-135 348L-50 330"
}

test "aiming starts on an aim that joins, so two presses of Enter build a bridge" {
  tab = open_game("1.alone.sC5.sD5.bE5-12.sH5.sG4")
  tab.press_in(plot("F5"), "enter")
  expect tab.has_text(css(".bearing"), "It heads 13° downstream")
  expect headline(tab) == "Joins with a pavilion"
  expect measurements(tab) == ["2.5 m", "1°", "0.3 m"]
  tab.press("enter")
  expect tab.count(css(".bridge .pavilion")) == 1 and tab.count(css(".pier")) == 0
}

test "aiming starts in the middle if that joins, though its neighbor would join too" {
  tab = open_game("1.alone.sC5.sD5.bE50.sH5.sG4")
  tab.press_in(plot("F5"), "enter")
  expect tab.has_text(css(".bearing"), "It heads 25° downstream")
}

test "an aim that's given up builds nothing" {
  tab = open_tab("/")
  click_plots(tab, "C5 D5 E5")
  expect tab.count(css(".buoy")) == 3
  tab.click(each("Cancel", "House", plot("D4")))
  expect tab.count(css(".buoy")) == 0 and tab.count(css(".deck")) == 0
  expect moves_left(tab) == ["22 moves left", "24 moves left"]
}

test "a finger's first tap on a buoy previews it, and the second builds" {
  tab = open_game("1.alone", device: touch_screen(1280, 800))
  for name in ["C5", "D5", "E5"] { tab.tap(plot(name)) }
  tab.tap("Aim 12° downstream")
  expect tab.has_text(css(".bearing"), "12° downstream") and tab.count(css(".waiting")) == 0
  tab.tap("Aim 12° downstream")
  expect tab.count(css(".waiting")) == 1
}

fn middle_of(tab: BrowserTab, target: Str) -> Point {
  box = tab.bounding_box(target)
  Point { x: box.x + box.width / 2.0, y: box.y + box.height / 2.0 }
}

test "a mouse that crosses the river on its way to Build leaves the aim alone" {
  set_time_limit(120s)
  tab = open_game("664.alone.sG7.bF7-35.sC5.sD5", device: each(laptop, window(1920, 1000)))
  click_plots(tab, "E5")
  (from, to) = (middle_of(tab, plot("E5")), middle_of(tab, "Build"))
  for step in 0..=40 {
    at = from.toward(to, F64(step) / 40.0)
    tab.point_at(css("main"), at.x, at.y)
    expect headline(tab) == "Joins with a pavilion"
  }

  tab.click("Build")
  expect saved_game(tab) == "664.alone.sG7.bF7-35.sC5.sD5.bE50" and total(tab) == "4"
}

const facing_a_kink = "1.alone.sH5.sG4.bF513.sC5.sD5"

test "pointing at a buoy does nothing, one click previews it, and a second builds it" {
  set_time_limit(120s)
  tab = open_game(facing_a_kink)
  click_plots(tab, "E5")
  for bearing in ["12° upstream", "straight across", "12° downstream"] {
    tab.hover("Aim {bearing}")
    expect headline(tab) == "Joins with a kink"
  }

  tab.click("Aim 12° upstream")
  expect headline(tab) == "Joins with a pavilion" and moves_left(tab)[0] == "22 moves left"
  tab.click("Aim 12° upstream")
  expect saved_game(tab) == "{facing_a_kink}.bE5-12"
}

test "one click on the tip of the first aim builds it" {
  tab = open_game(facing_a_kink)
  click_plots(tab, "E5")
  tab.click("Aim straight across")
  expect saved_game(tab) == "{facing_a_kink}.bE50" and headline(tab) == "Joined with a kink!"
}

test "the keys go on swinging and building while a clicked buoy has the focus" {
  tab = open_game(facing_a_kink)
  click_plots(tab, "E5")
  tab.click("Aim 12° upstream")
  expect headline(tab) == "Joins with a pavilion"
  tab.press("down")
  expect headline(tab) == "Joins with a kink" and tab.is_focused("Aim 12° upstream")
  tab.press("enter")
  expect saved_game(tab) == "{facing_a_kink}.bE50" and total(tab) == "4"
}

test "a click on the quay keeps its aim, and one on another plot puts the aim away for good" {
  tab = open_game(facing_a_kink)
  click_plots(tab, "E5")
  tab.click("Aim 12° downstream")
  click_plots(tab, "E5")
  expect tab.has_text(css(".bearing"), "It heads 12° downstream,")
  click_plots(tab, "D4")
  expect tab.count(css(".buoy")) == 0 and saved_game(tab) == facing_a_kink
  click_plots(tab, "E5")
  expect tab.has_text(css(".bearing"), "It heads straight across,")
  expect headline(tab) == "Joins with a kink"
}

test "a mouse that's lying where a buoy appears doesn't decide the keyboard's first aim" {
  tab = open_game("1.alone.sH3.sG3.bF3-23.sC2.sD2")

  // This is the tip of E2's downstream aim.
  tab.point_at(css("#map"), -17.0, 169.0)
  tab.press_in(plot("E2"), "enter")
  wait(1s)
  tab.press("enter")
  expect saved_game(tab) == "1.alone.sH3.sG3.bF3-23.sC2.sD2.bE20"
}

test "arrows follow the aim, stay while the half waits, and go when it's met" {
  tab = open_tab("/")
  click_plots(tab, "C5 D5 E5")
  expect tab.count(css(".hint[data-plot=F5] .kink")) == 1
  tab.click("Swing upstream")
  expect tab.count(css(".hint[data-plot=F5] .kink")) == 0
  tab.click("Swing downstream")
  tab.click("Build")
  expect tab.count(css(".hint[data-plot=F5] .kink")) == 1
  expect tab.name_of(css(".hint[data-plot=F5]")) == "G4 to F5 for a kink or a pavilion"
  make_moves(tab, "sH5.sG4.bF513")
  expect tab.count(css(".hint")) == 0
}

test "the list of joints strikes out the limits that an aim breaks, and counts what's built" {
  tab = open_tab("/")
  make_moves(tab, "sC5.sD5.bE50.sH5.sG4")
  expect tab.count(css(".broken")) == 0
  click_plots(tab, "F5")
  expect tab.texts(css(".broken")) == ["gap ≤ 1.2 m", "gap ≤ 2.5 m", "rise 0.5–1.5 m"]
  expect tab.texts(css(".called-for h3")) == ["Pavilion"]
  tab.click("Build")
  expect tab.texts(css(".tally")) == ["none built", "none built", "1 built"]
}

// Each joint's limits that are struck out, as in "gap rise".
fn struck_out(tab: BrowserTab) -> List<Text> {
  [1, 2, 3].map(
    place => tab.texts(css(".entry:nth-child({place}) .broken")).map(it => it.cut(' ').0).join(" ")
  )
}

test "the list of joints follows a swing from a stair to a miss, and on to a half that waits" {
  tab = open_game("1.alone.sC2.sD2.bE20.sH3.sG3")
  click_plots(tab, "F3")
  expect measurements(tab) == ["1.0 m", "23°", "0.9 m"]
  expect tab.texts(css(".called-for h3")) == ["Stair"] and struck_out(tab) == ["rise", "", "rise"]

  tab.click("Swing upstream")
  expect measurements(tab) == ["4.6 m", "35°", "0.9 m"] and tab.count(css(".called-for")) == 0
  expect struck_out(tab) == ["gap angle rise", "gap angle", "gap rise"]

  tab.click("Swing upstream")
  expect headline(tab) == "Waits for a partner" and struck_out(tab) == ["", "", ""]
}

// The game so far, a quay, and what comes of each of its aims, from upstream.
data Position { written: Text, quay: Text, outcomes: List<Text> }

// Each outcome is here, next to a different one, and each joint is aimed from both banks.
const positions: List<Position> = [
  Position {
    written: "1.alone.sC5.sD5.bE5-12.sH5.sG4",
    quay: "F5",
    outcomes: ["pavilion", "misses", "waits"],
  },
  Position {
    written: "1.alone.sC5.sD5.bE50.sH5.sG4",
    quay: "F5",
    outcomes: ["kink", "pavilion", "waits"],
  },
  Position {
    written: "1.alone.sC2.sD2.bE20.sH3.sG3",
    quay: "F3",
    outcomes: ["waits", "misses", "stair"],
  },
  Position {
    written: "1.alone.sH5.sG4.bF513.sC5.sD5",
    quay: "E5",
    outcomes: ["pavilion", "kink", "pavilion"],
  },
  Position {
    written: "1.alone.sH3.sG3.bF3-23.sC2.sD2",
    quay: "E2",
    outcomes: ["misses", "stair", "misses"],
  },
]

fn aim_at(position: Position, place: Int) -> BrowserTab {
  tab = open_game(position.written)
  tab.press_in(plot(position.quay), "enter")
  for _ in 1..position.outcomes.size { tab.press("up") }
  for _ in 0..place { tab.press("down") }
  tab
}

table drawing_of(outcome: Str) -> Str {
  "kink"     => "M-6 3h4l4-6h4"
  "stair"    => "M-6 5V1h4v-3.5h4V-6h3"
  "pavilion" => "M-6-1 0-6 6-1ZM-3.5-1v6M3.5-1v6"
  "waits"    => "M-3 6V-6l8 3-8 3.5"
  else       => "M-4-4l8 8M4-4l-8 8"
}

fn outcome_built(tab: BrowserTab) -> Text {
  if tab.count(css(".pier")) == 2 { return "misses" }
  if tab.count(css(".waiting")) == 2 { return "waits" }
  (tab.attribute(css(".bridge .joint"), "class") else "").replace("joint ", "")
}

test "each buoy's sign shows what building its own aim gives, whichever aim is chosen" {
  set_time_limit(120s)
  position = each(positions)
  chosen = each(0..3)
  tab = aim_at(position, chosen)
  aims = helpers.game_from(position.written).aims(helpers.at(position.quay))
  expect tab.count(css(".buoy")) == position.outcomes.size
  for place, outcome in position.outcomes {
    sign = ".buoy[aria-label='Aim {words.bearing(aims[place].heading)}'] .sign"

    // The chosen aim's joint is drawn in place of its sign.
    if place == chosen and Joint.from_name(outcome) is not none {
      expect tab.count(css(sign)) == 0 and tab.count(css(".planned .joint.{outcome}")) == 1
    } else {
      expect tab.attribute(css(sign), "class") == "sign {outcome}"
      expect tab.attribute(css("{sign} path"), "d") == drawing_of(outcome)
    }
  }

  tab.press("enter")
  expect outcome_built(tab) == position.outcomes[chosen]
}

type Gesture = point | click | tap | arrow_key | swing_button | build_button | enter_key

test "whatever the player does, just their presses change the aim, and what's built was on show" {
  set_time_limit(120s)
  seed = each(0..positions.size)
  (position, start) = (positions[seed], helpers.game_from(positions[seed].written))
  aims = start.aims(helpers.at(position.quay))
  first = start.river.first_aim(aims)
  buoys = aims.map(half => "Aim {words.bearing(half.heading)}")
  tab = open_game(position.written)
  before = saved_game(tab) else panic("a game was saved")
  tab.press_in(plot(position.quay), "enter")

  var rng = random.new(seed), chosen = first
  var gestures = Gesture.all[..] + Gesture.all + [Gesture.point, :click, :tap]
  rng.shuffle(edit gestures)
  for gesture in gestures {
    (place, steps) = (rng.below(aims.size), 2 * rng.below(2) - 1)
    builds = gesture is :build_button | :enter_key or (gesture is :click | :tap and place == chosen)
    match gesture {
      :point => for target in [plot("D4"), "Swing upstream", "Build", buoys[place]] {
        tab.hover(target)
      }
      :click => tab.click(buoys[place])
      :tap => tab.tap(buoys[place])
      :arrow_key => tab.press_in(plot(position.quay), if steps < 0 { "up" } else { "down" })
      :swing_button => if 0 <= chosen + steps < aims.size {
        tab.click(if steps < 0 { "Swing upstream" } else { "Swing downstream" })
      }
      :build_button => tab.click("Build")
      :enter_key => tab.press_in(plot(position.quay), "enter")
    }

    if builds {
      expect saved_game(tab) == "{before}.b{position.quay}{aims[chosen].heading}"
      tab.click("Undo")
      tab.press_in(plot(position.quay), "enter")
      chosen = first
    } else if gesture is :click | :tap {
      chosen = place
    } else if gesture is :arrow_key | :swing_button {
      chosen = (chosen + steps).clamp(0, aims.size - 1)
    }

    expect saved_game(tab) == before
    expect tab.has_text(css(".bearing"), "It heads {words.bearing(aims[chosen].heading)},")
  }
}
