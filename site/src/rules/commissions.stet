// The tasks that the town councils set, and which of them each river gets.
import ./land { RiverNumber }

// A commission that's met pays half of this to each town.
pub const reward = 40

pub table Commission | title: Str      | goal: Int | counted: Str {
  matching_pair      | "Matching pair" | 2         | "bridges with the same joint"
  ring_road          | "Ring road"     | 2         | "bridges whose quays are linked on each bank, by that bank's own streets"
  edge_of_town       | "Edge of town"  | 1         | "bridge from either town's first or last quay"
  anglers_club       | "Anglers' club" | 3         | "piers whose quays have a route across"
  fish_market        | "Fish market"   | 5         | "houses that score, each touching some pier's quay"
  still_water        | "Still water"   | 2         | "towns that each have a pier's quay somewhere between two bridges' quays"
  old_town           | "Old town"      | 6         | "starting houses that have each borrowed a feature"
  back_lanes         | "Back lanes"    | 8         | "houses that score, in the columns furthest from the water"
  cosmopolitans      | "Cosmopolitans" | 14        | "houses that have borrowed all three features"
}

pub fn Commission.description(self) -> Text { "{@goal} {@counted}" }

// These rivers have no room for their own commissions, so they get another's.
const cramped_rivers: List<RiverNumber> = [38, 282, 497, 515, 542, 576, 851]
const stand_in_river = 19

// Saves and links depend on this, as they do on the land.
pub fn of_river(number: RiverNumber) -> List<Commission> {
  // None is set twice, so none can pay twice.
  claim result.size == 3
    and result[0] != result[1]
    and result[1] != result[2]
    and result[0] != result[2]

  chosen = if cramped_rivers.has(number) { stand_in_river } else { number }
  [
    [Commission.matching_pair, :ring_road, :edge_of_town][chosen % 3],
    [Commission.anglers_club, :fish_market, :still_water][chosen / 3 % 3],
    [Commission.old_town, :back_lanes, :cosmopolitans][chosen / 9 % 3],
  ]
}
