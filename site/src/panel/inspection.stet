// What the notebook says about the plot that's under the pointer.
import ../play
import ../rules/grid { Plot }
import ../rules/joint { Half }
import ../rules/trade { Standing }
import ../words

pub view Inspection(plot: Plot) {
  if play.inspected is some(standing) {
    <div class="inspection"><HouseNotes standing={standing}/></div>
  } else if play.current.river.half_at(plot) is some(half) {
    <div class="inspection"><HalfNotes half={half}/></div>
  }
}

view HouseNotes(standing: Standing) {
  house = standing.house
  is_planned = play.current.is_free(house.plot)
  subject = if is_planned { "A house here would score" } else { "This house scores" }

  // A planned house is described as it would be after the move that builds it.
  moves_to_go = play.current.moves_to_go() - (if is_planned { 1 } else { 0 })

  if play.tool == :clear and play.open_plots.has(house.plot) {
    <h3>"Clearing this house gives up {standing.points().with_noun("point", "points")}"</h3>
  } else {
    <h3>"{subject} {standing.points()}"</h3>
  }
  if standing.route is none {
    <p>"It has no continuous route across the river."</p>
  } else {
    <ul>
      <li>
        "{trade.points_per_joint * standing.joints.size} for reaching {words.joints(standing.joints, "and")}"
      </li>
      if house.borrowed() > 0 {
        <li>
          "{house.borrowed()} for {house.plot.bank.opposite().town}'s {features(house.borrowed())}"
        </li>
      }
    </ul>
    if standing.moves_to_next_feature() is some(moves) and moves <= moves_to_go {
      <p>"Trade will mix its style further in {moves.with_noun("move", "moves")}."</p>
    }
  }
}

table features(borrowed: Int) -> Str {
  1    => "awning"
  2    => "awning and wing"
  else => "awning, wing and roof"
}

view HalfNotes(half: Half) {
  if play.current.river.bridge_of(half) is some(bridge) {
    <h3>"A bridge with a {bridge.joint.name}"</h3>
    <p>{words.measured(bridge.misfit())}</p>
  } else if play.current.river.is_waiting(half) {
    <h3>"Half a bridge"</h3>
    <p>"If nothing meets it, it will end as a fishing pier."</p>
  } else {
    <h3>"A fishing pier"</h3>
    <p>"It leads nowhere, but the perch are biting."</p>
  }
}
