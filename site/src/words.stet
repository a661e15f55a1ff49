// What the page says about a game.
import ./rules/commissions { Commission }
import ./rules/game { Game, Refusal }
import ./rules/geometry { meters }
import ./rules/grid { Plot }
import ./rules/joint { Joint, Misfit }
import ./rules/river { Outcome }

pub table excuse(refusal: Refusal) -> Text {
  :game_over              => "The towns are finished."
  :no_moves_left          => "This town has used all its moves."
  :out_of_turn            => "It's the other town's turn."
  :taken                  => "There's something there already."
  :no_street              => "A street has to grow from a well or another street. Try a plot with a dot."
  :no_approach            => "A street has to come to a quay from inland, and not along the shore."
  :bad_aim                => "There's no room for a bridge here. It would crowd another, or leave the map."
  :no_house               => "There's no house here, and only a house can be cleared."
  :first_house            => "The starting houses are here to stay. Only one that a player built can be cleared."
  :needed_for(commission) => "{commission.title} is met, and has to stay met. It needs this house."
}

pub fn contents(played: Game, plot: Plot) -> Text {
  if played.land.wells.has(plot) { return "well" }
  if played.land.groves.has(plot) { return "trees" }
  if played.streets.has(plot) {
    return if plot.is_quay() { "bridgehead" } else { "street" }
  }

  if not played.is_free(plot) { return "house" }
  if plot.is_quay() { "empty quay" } else { "empty" }
}

pub fn verdict(outcome: Outcome) -> Text {
  match outcome {
    :blocked => "No room"
    :waits => "Waits for a partner"
    :joins(bridge) => "Joins with a {bridge.joint.name}"
    :misses(_) => "A hopeless miss"
  }
}

pub fn bearing(heading: Int) -> Text {
  if heading == 0 { return "straight across" }
  "{heading.abs()}° {if heading < 0 { "upstream" } else { "downstream" }}"
}

// For example, "a kink, a stair or a pavilion".
pub fn joints(kinds: [Joint], conjunction: Str) -> Text {
  listed(kinds.map(kind => "a {kind.name}"), conjunction)
}

pub fn met(found: [Commission]) -> Text {
  if found.is_empty() { return "No commission was met." }
  "{listed(found.map(it => Text(it.title)), "and")} {if found.size == 1 { "was" } else { "were" }} met."
}

fn listed(take names: List<Text>, conjunction: Str) -> Text {
  last = names.pop() else return "nothing"
  if names.is_empty() { last } else { "{names.join(", ")} {conjunction} {last}" }
}

pub fn measured(misfit: Misfit) -> Text {
  "Gap {meters(misfit.gap)}, angle {misfit.angle}°, rise {meters(misfit.rise)}"
}

expect joints(Joint.all, "or") == "a kink, a stair or a pavilion"
expect met([:old_town]) == "Old town was met."
