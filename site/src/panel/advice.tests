import test_tabs { css }
import ../player { follow_link, open_game, total }
import ../rules/game { Game }
import ../rules/grid { Bank }
import ../rules/helpers { all_linked, games_by_street, moves_on, random_game, to_a_stair }
import ../rules/record

with test_tabs

// After these moves, the only way to a pavilion is through D5.
const two_joints = "406.alone.sD2.bE20.sH3.sG3.bF3-23.sD3.sD4.bE40.bF413"

test "the third joint is suggested where there's room for it, and can be built" {
  tab = open_game(two_joints)
  expect tab.texts(css(".tally")) == ["1 built", "1 built", "none built"]
  expect total(tab) == "8"
  expect tab.has_text(css(".advice"), "Building a pavilion adds 2 points")

  follow_link(tab, "{two_joints}.sD5.bE50.sH8.sG7.bF7-47")
  expect tab.texts(css(".tally")) == ["1 built", "1 built", "1 built"]
  expect total(tab) == "18"
}

test "in a game that has room for only two joints, the third isn't suggested" {
  tab = open_game("{two_joints}.hD5")
  expect tab.texts(css(".tally")) == ["1 built", "1 built", "none built"]
  expect tab.texts(css(".advice")) == ["Put houses beside streets that lead to a bridge."]
}

fn games_with_a_new_half(start: Game, bank: Bank) -> List<Game> {
  var games = List<Game>()
  for (from, played) in games_by_street(start).filter(it => it.0.bank == bank) {
    for quay in from.neighbors().filter(plot => plot.is_quay()) {
      games += moves_on(played, quay)
        .filter(it => it.work != :house)
        .filter_map(it => played.after(it))
    }
  }

  games
}

// A slow model, which finds the joints that the next bridge could have by making the moves.
fn next_joints_by_playing(start: Game) -> List<Joint> {
  var joints = List<Joint>()
  for bank in Bank.all {
    for first in games_with_a_new_half(start, bank) {
      is_waiting = first.river.waiting().size > start.river.waiting().size
      for last in if is_waiting { games_with_a_new_half(first, bank.opposite()) } else { [first] } {
        if last.river.bridge_of(first.river.halves[start.river.halves.size]) is some(bridge) {
          joints.push(bridge.joint)
        }
      }
    }
  }

  joints
}

test "the advice names just the missing joints that the next bridge could have" {
  set_time_limit(120s)
  whole = random_game(each(1, 2, 3, 4, 63, 166, 497, 507, 999), :alone, 1)

  // There's advice as each bridge is finished, when other halves may be waiting, and near the end.
  joins = whole.river.bridges.filter_map(
    bridge => whole.moves.find_last_where(it => it.plot == bridge.half_on(it.plot.bank).quay)
  )
  played = record.rewound(whole, each(joins + [44]) + 1)
  built = played.river.bridges.map(bridge => bridge.joint)
  possible = next_joints_by_playing(played)
  tab = open_game(record.write(played))
  expect Joint.all.filter(kind => tab.has_text(css(".advice"), kind.name))
    == Joint.all.filter(kind => possible.has(kind) and not built.has(kind))
}

const linking = "Link the streets, so that every house reaches all three joints."

test "the advice to link the streets goes once they're linked, and comes back with Undo" {
  tab = open_game(all_linked)
  expect tab.texts(css(".house .points")) == List.filled(6, "6")
  expect not tab.has_text(css(".notebook"), "Link the streets")
  tab.click("Undo")
  expect tab.count(css(".house[data-plot=J2] .points")) == 0
  expect tab.has_text(css(".advice"), linking)
}

// Every house reaches two of the three joints, until G4 links the upstream streets to the rest.
const two_networks = "1.alone.sC5.sD5.bE50.sG7.sG6.bF6-23.sH5.sH6.{to_a_stair}.sC8.sD8.bE8-12.bF813.sD1.bE10.sG2.bF2-23"

test "linking is advised just while all three joints are built and a house gets under 6 for them" {
  set_time_limit(120s)
  whole = helpers.game_from(
    each(
      "{all_linked}.hE4.hA1.sB1.hJ9",
      "{all_linked}.hJ1.sI1.hF9.sG7.sG8",
      "{two_networks}.sG4.hF5",
    )
  )
  played = record.rewound(whole, each(whole.moves.size - 7..=whole.moves.size))
  tab = open_game(record.write(played))
  has_all_three = not tab.texts(css(".tally")).has("none built")
  is_any_short = played.houses.any(house => {
    points = tab.texts(css(".house[data-plot={house.plot.name()}] .points"))
    points != ["{6 + house.borrowed()}"]
  })

  is_about_houses = tab.count(css(".advice")) == 1
  expect tab.has_text(css(".notebook"), linking)
    == (is_about_houses and has_all_three and is_any_short)
}
