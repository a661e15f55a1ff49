import ./helpers { at, game_after }
import ./moves { Move }

fn hints(played: Game) -> List<Text> {
  for_waiting_halves(played)
    .map(it => "{it.from.name()} {it.quay.name()} {it.joints.map(kind => kind.name).join(" ")}")
}

test "a hint names the approach, the quay and the joints" {
  expect hints(game_after("sC5 sD5")).is_empty()
  expect hints(game_after("sC5 sD5 bE50")) == ["G4 F5 kink pavilion", "G6 F6 kink"]
}

test "a house on a quay or on its approach takes the hint away" {
  expect hints(game_after("sC5 sD5 bE50 hF4 hG6")) == ["G4 F5 kink pavilion"]
}

test "the hints before building are the ones that appear afterward" {
  before = game_after("sC5 sD5")
  expect if_built(before, before.aims(at("E5"))[1])
    == for_waiting_halves(game_after("sC5 sD5 bE50"))
}

test "a town gets no hint that it hasn't the moves to follow" {
  var played = game_after("sC5 sD5 bE50")
  kept = helpers.plots("H5 G4 F5")
  spare = grid.plots_of(:east).filter(plot => played.is_free(plot) and not kept.has(plot))
  for plot in spare[..21] { played.play(Move { plot, work: :house }) }
  expect hints(played) == ["G4 F5 kink pavilion"]
  played.play(Move { plot: spare[21], work: :house })
  expect hints(played).is_empty()
}
