// The notebook's usual page: what the last move did in the river, and what's worth doing next.
import ../play
import ../rules/joint { Half, Joint }
import ../rules/prospects
import ../rules/trade { points_per_joint }
import ../words
import ./preview { Measurements }

// The half bridge that the last move started, if it started one.
fn newest_half() -> Half? {
  move = try play.current.moves.last()
  play.current.river.half_at(move.plot)
}

pub view Advice() {
  water = play.current.river

  if newest_half() is some(half) and water.bridge_of(half) is some(bridge) {
    <h2>"Joined with a {bridge.joint.name}!"</h2>
    <Measurements misfit={bridge.misfit()}/>
    <Growing/>
  } else if newest_half() is some(half) and water.piers.has(half) {
    <h2>"Gone fishing"</h2>
    <p>"Those two will never meet, and the anglers are delighted. Try again from other quays."</p>
  } else if not play.hints.is_empty() {
    <h2>"Meet it halfway"</h2>
    <p>
      "Half a bridge is waiting. On the other bank, lay a street to the tail of an arrow, and then to its head."
    </p>
  } else if water.bridges.is_empty() {
    <h2>"Head for the water"</h2>
    <p>
      "Two surveyors disagreed about everything, even north. Their towns score nothing until a street gets across."
    </p>
    <p>
      <strong>
        if play.tool == :street { "Click a white dot" } else { "Choose Street" }
      </strong>
      " to grow a street from a well. At a striped quay, it starts half a bridge."
    </p>
  } else {
    <h2>"Let the towns grow"</h2>
    <Growing/>
  }
}

view Growing() {
  missing = Joint.all.filter(kind => not play.current.river.bridges.any(it => it.joint == kind))
  possible = prospects.next_joints(play.current).filter(kind => missing.has(kind))

  <p class="advice">
    "Put houses beside streets that lead to a bridge. "
    if missing.is_empty() and play.standings.any(it => it.joints != Joint.all) {
      "Link the streets, so that every house reaches all three joints."
    } else if not possible.is_empty() {
      "Building {words.joints(possible, "or")} adds {points_per_joint} points to each house that can walk to it."
    }
  </p>
}
