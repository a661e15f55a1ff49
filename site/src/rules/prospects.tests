import ./helpers { at, game_from, games_by_street, random_game }
import ./moves { Move }
import ./record
import ./land

fn hints(played: Game) -> List<Text> {
  for_waiting_halves(played)
    .map(it => "{it.from.name()} {it.quay.name()} {it.joints.map(kind => kind.name).join(" ")}")
}

test "a hint names the approach, the quay and the joints" {
  expect hints(game_from("1.alone.sC5.sD5")).is_empty()
  expect hints(game_from("1.alone.sC5.sD5.bE50")) == ["G4 F5 kink pavilion", "G6 F6 kink"]
}

test "a house on a quay or on its approach takes the hint away" {
  expect hints(game_from("1.alone.sC5.sD5.bE50.hF4.hG6")) == ["G4 F5 kink pavilion"]
}

test "a house that could be cleared is in the way until it has been" {
  expect hints(game_from("1.alone.sC5.sD5.bE50.hG6")) == ["G4 F5 kink pavilion"]
  expect hints(game_from("1.alone.sC5.sD5.bE50.hG6.xG6")) == ["G4 F5 kink pavilion", "G6 F6 kink"]

  full_quays = "1.alone.hE1.hE2.hE3.hE4.hE5.hE6.hE7.hE8.hE9"
  expect next_joints(game_from(full_quays)).is_empty()
  expect next_joints(game_from("{full_quays}.xE5")).has(:kink)
}

test "the hints before building are the ones that appear afterward" {
  before = game_from("1.alone.sC5.sD5")
  expect if_built(before, before.aims(at("E5"))[1])
    == for_waiting_halves(game_from("1.alone.sC5.sD5.bE50"))
}

test "a town gets no hint that it hasn't the moves to follow" {
  var played = game_from("1.alone.sC5.sD5.bE50")
  kept = helpers.plots("H5 G4 F5")
  spare = grid.plots_of(:east).filter(plot => played.is_free(plot) and not kept.has(plot))
  for plot in spare[..21] { played.play(Move { plot, work: :house }) }
  expect hints(played) == ["G4 F5 kink pavilion"]
  played.play(Move { plot: spare[21], work: :house })
  expect hints(played).is_empty()
}

// A slow model, which finds the ways to meet these halves by making the moves.
fn ways_by_playing(start: Game, wanted: [Half]) -> List<Text> {
  var ways = Set<Text>()
  for (from, played) in games_by_street(start).filter(it => it.0.column == 1) {
    for quay in from.neighbors().filter(plot => plot.is_quay()) {
      for aim in survey.fan(start.land, from, quay) {
        later = played.after(Move { plot: quay, work: :half_bridge(aim.heading) }) else continue
        bridge = later.river.bridge_of(aim) else continue
        if wanted.has(bridge.half_on(quay.bank.opposite())) {
          ways.add("{from.name()} {quay.name()} {bridge.joint.name}")
        }
      }
    }
  }

  ways.keys().sorted()
}

fn ways_hinted(found: [Prospect]) -> List<Text> {
  found
    .flat_map(it => it.joints.map(kind => "{it.from.name()} {it.quay.name()} {kind.name}"))
    .sorted()
}

test "the hints are just the ways that can really be played" (number: land.RiverNumber, seed: u16) {
  set_time_limit(120s)
  whole = random_game(number, :alone, seed)
  for count in [6, 12, 18, 24, 40, 44, 46, 47] {
    played = record.rewound(whole, count)
    expect ways_hinted(for_waiting_halves(played))
      == ways_by_playing(played, played.river.waiting())
  }
}

test "the hints for an aim leave out the other halves that are waiting" {
  before = game_from("1.alone.sC2.sD2.bE20.sC5.sD5")
  expect ways_hinted(if_built(before, before.aims(at("E5"))[1]))
    == ["G4 F5 kink", "G4 F5 pavilion", "G6 F6 kink"]
}

test "a town with no moves left gets no hint, though its street is ready" {
  var played = game_from("1.alone.sC5.sD5.bE50.sH5.sG4")
  spare = grid.plots_of(:east).filter(plot => played.is_free(plot) and plot != at("F5"))
  for plot in spare[..21] { played.play(Move { plot, work: :house }) }
  expect hints(played) == ["G4 F5 kink pavilion"]
  played.play(Move { plot: spare[21], work: :house })
  expect hints(played).is_empty()
}

test "no hint needs a street to run along the shore" {
  expect hints(game_from("1.alone.sH5.sG4.bF513")) == ["D5 E5 kink pavilion"]
  expect hints(game_from("1.alone.sH5.sG4.bF513.hC5.hD4")).is_empty()
}

test "the next bridge can have any joint at first, and none once a town's quays are full" {
  expect next_joints(game_from("1.{each(game.Company.all).name}")) == Joint.all
  expect next_joints(game_from("1.alone.hE1.hE2.hE3.hE4.hE5.hE6.hE7.hE8.hE9")).is_empty()
}
