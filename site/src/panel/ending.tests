import test_tabs { BrowserTab, css, wait }
import ../player { click_plots, headline, make_moves, moves_left, open_game, plot, shares, total }
import ../rules/game { Game }
import ../rules/helpers { all_but_the_last_move, random_game }
import ../rules/record

with test_tabs

test "the last move ends the game, and turns a half that's still waiting into a pier" {
  tab = open_game(all_but_the_last_move)
  expect tab.count(css(".waiting")) == 1
  make_moves(tab, "hJ9")
  expect tab.count(css(".waiting")) == 0 and tab.count(css(".pier")) == 1
  expect tab.texts(css(".ending li")) == [
    "3 bridges and 1 fishing pier",
    "32 of 33 houses with a route across",
    "{tab.count(css(".awning"))} in a mixture of styles",
  ]

  // Every house but J9 reaches all three joints, and each borrowed feature is drawn once.
  swapped_roofs = css(".body .walls.west ~ .roof.east, .body .walls.east ~ .roof.west")
  features = tab.count(css(".awning")) + tab.count(css(".wing")) + tab.count(swapped_roofs)
  expect total(tab) == "{32 * 6 + features}"
  expect headline(tab) == "Twin towns"
  expect tab.texts(css(".next-rank")) == ["Score 260 to make them “One city”."]

  click_plots(tab, "A1")
  expect tab.count(css(".house")) == 33
}

test "the time-lapse replays the game without changing it" {
  tab = open_game("{all_but_the_last_move}.hJ9")
  tab.set_frame_rate(2)
  tab.click("Watch them grow")
  expect tab.count(css(".house")) == 6
  wait(1900ms)
  expect tab.count(css(".bridge")) == 1 and total(tab) == "4"
  if each(true, false) { tab.click("Skip to the end") } else { wait(15s) }
  expect tab.count(css(".house")) == 33 and tab.is_visible("Watch them grow")
}

test "Undo during the time-lapse goes back to the real game, which can be finished again" {
  tab = open_game("{all_but_the_last_move}.hJ9")
  tab.click("Watch them grow")
  tab.click("Undo")
  expect moves_left(tab) == ["0 moves left", "1 move left"]
  make_moves(tab, "hH9")
  expect tab.count(css(".house")) == 33
}

test "between friends, the town with more points takes the honors" {
  played = random_game(1, :friend, 3)
  lead = played.score_of(:east) - played.score_of(:west)
  tab = open_game(record.write(played))
  tab.reload()
  expect tab.texts(css(".honors"))
    == ["{if lead > 0 { "Hexley" } else { "Foursquare" }} takes the honors by {lead.abs()} points."]
}

test "friends who only build houses end level, as strangers" {
  played = helpers.finished_with_houses(Game(1, :friend))
  tab = open_game(record.write(played))
  expect headline(tab) == "Strangers, waving"
  expect tab.texts(css(".ending li")) == [
    "0 bridges and 0 fishing piers",
    "0 of 54 houses with a route across",
    "0 in a mixture of styles",
  ]
  expect tab.texts(css(".honors")) == ["The towns are level, which pleases neither surveyor."]
}

test "the time-lapse doesn't describe a house that it has yet to build" {
  tab = open_game("{all_but_the_last_move}.hJ9")
  tab.click("Watch them grow")
  tab.focus(plot("E4"))
  expect tab.count(css(".house[data-plot=E4]")) == 0 and tab.count(css(".inspection")) == 0
}

test "at any time in the time-lapse, a note on a plot agrees with the map" {
  set_time_limit(120s)
  tab = open_game("{all_but_the_last_move}.hJ9")
  tab.set_frame_rate(2)
  tab.click("Watch them grow")
  for _ in 0..5 {
    for name in ["A5", "H7", "E2", "E6"] {
      tab.focus(plot(name))
      for note in tab.texts(css(".inspection h3")) { expect note.starts_with(drawn_on(tab, name)) }
    }

    wait(4s)
  }

  expect tab.texts(css(".inspection h3")) == ["A fishing pier"]
}

fn drawn_on(tab: BrowserTab, name: Str) -> Text {
  if tab.count(css(".bridge[data-plot={name}]")) == 1 { return "A bridge" }
  if tab.count(css(".waiting[data-plot={name}]")) == 1 { return "Half a bridge" }
  if tab.count(css(".pier[data-plot={name}]")) == 1 { return "A fishing pier" }
  if tab.count(css(".house[data-plot={name}]")) == 0 { return "Nothing" }
  "This house scores {tab.texts(css(".house[data-plot={name}] .points")).first() else "0"}"
}

fn results_of(written: Str) -> List<Text> {
  tab = open_game(written, browser: written.cut('.').0)
  [total(tab)] + shares(tab) + tab.texts(css(".ending h2, .honors, .next-rank"))
}

test "a game with commissions needs more points for its title" {
  expect results_of(helpers.one_city) == ["360", "189 points", "171 points", "One city"]
  expect results_of(helpers.one_city.replace("1c.", "1."))
    == ["240", "129 points", "111 points", "Twin towns", "Score 260 to make them “One city”."]
  expect results_of(helpers.good_neighbors) == [
    "171",
    "80 points",
    "91 points",
    "Good neighbors",
    "Hexley takes the honors by 11 points.",
    "Score 200 to make them “Trading partners”.",
  ]
}

test "the ending says which commissions were met" {
  (played, said) = each(
    (helpers.game_from(helpers.one_city), "Ring road, Anglers' club and Old town were met."),
    (
      helpers.finished_with_houses(helpers.game_from("{helpers.near_a_ring}.bF613")),
      "Ring road was met.",
    ),
    (helpers.finished_with_houses(helpers.game_from("1c.friend")), "No commission was met."),
    (helpers.game_from(helpers.one_city.replace("1c.", "1.")), ""),
  )
  expect open_game(record.write(played)).texts(css(".commissions-met")).join("") == said
}
